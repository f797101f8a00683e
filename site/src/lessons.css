.lessons { padding: 10px 14px 12px; border-radius: 14px; background: var(--panel) }

.lessons :global([role="tablist"]) {
  display: grid;
  grid-template-columns: repeat(3, 1fr);
  gap: 4px;
  margin: 0 -4px;
  border: 0;
  box-shadow: none;
}

.lessons :global([role="tab"]) {
  justify-content: center;
  min-height: 2rem;
  padding: 0;
  border: 0;
  border-radius: 8px;
  box-shadow: none;
  background: var(--raised);
  color: var(--quiet);
}

.lessons :global([role="tab"][aria-selected="true"]) { background: var(--paper); color: var(--night) }
.lessons :global([role="tabpanel"]) { display: block; padding: 0 }

h2 { margin: 14px 0 6px; color: var(--paper); font-size: 1.3rem; line-height: 1.15 }
p { margin: 0; color: var(--quiet); font-size: 0.9rem; line-height: 1.4 }
button.primary { width: 100%; margin: 12px 0 6px }
details { margin: 0; padding: 0; border: 0 }
summary { padding: 4px 0; font-size: 0.9rem }
