// Six short lessons, each with a question for the class, a demonstration and an answer.
import icons { Icon }
import widgets/tabs
import ./rules/demo { Experiment }
import ./show

data Lesson { label: Text, question: Text, steps: Text, answer: Text }

fn lesson_for(experiment: Experiment) -> Lesson {
  match experiment {
    :leap => Lesson {
      label: "Leap",
      question: "Why does a frog leap up, and then shoot away?",
      steps: "Rub the whole rod on the wool, and lower it slowly over Pip.",
      answer: "The rod pulls hardest on the frog's near end. Once they touch, they share one kind of charge, and like charges repel.",
    }
    :rub => Lesson {
      label: "Rub",
      question: "Can one rod be plus and minus at once?",
      steps: "Rub one end up and down on the wool, and the other on the silk.",
      answer: "Yes. The rod is an insulator, so charge stays where it was rubbed. Rubbing only moves electrons, so the total is still zero.",
    }
    :rear => Lesson {
      label: "Rear up",
      question: "How can the rod pull a frog that has no charge?",
      steps: "Charge the rod, hold it well above Pip, and count the marks at each end.",
      answer: "Electrons shift inside the frog, leaving opposite charge at its nearest end. That end rises once it's pulled by more than its half of the weight.",
    }
    :cling => Lesson {
      label: "Cling",
      question: "Can you take a frog for a ride?",
      steps: "Draw the rod across the wool just once. Bring it close to Pip, and lift gently.",
      answer: "A weak rod holds its few units too tightly to share them. The frog stays neutral, so nothing pushes it away.",
    }
    :foil => Lesson {
      label: "Foil",
      question: "Where does charge go on a foil pad?",
      steps: "Charge the rod, rest its tip on one edge of an empty pad, and take it away.",
      answer: "Foil is a conductor, so the units push each other all over it, and crowd at its edges. Only the patches that touched have lost any.",
    }
    :pond => Lesson {
      label: "Pond",
      question: "What does the ground do for a frog?",
      steps: "Drag a frog into the pond, and lower a charged rod over it.",
      answer: "The ground can give or take any number of electrons. The frog leaves the water with charge opposite to the rod's, and is drained once the rod has gone.",
    }
  }
}

// On a phone, the stage may have been scrolled away to reach the button.
fn play(experiment: Experiment) {
  show.start_demo(experiment)
  Window.scroll_into_view("stage")
}

pub view Lessons() {
  var chosen = Experiment.leap
  live lesson = lesson_for(@chosen)

  <section class="lessons">
    <tabs.Tabs
      id="lessons"
      aria-label="Lessons"
      items={Experiment.all}
      selected={@chosen}
      on.select={
        if value != @chosen { show.stop_demo() }
        @chosen = value
      }
    >
      view label(experiment) { {lesson_for(experiment).label} }
    </tabs.Tabs>
    <tabs.Panel id="lessons">
      <h2>{@lesson.question}</h2>
      <p>{@lesson.steps}</p>
      <button
        class="primary"
        on.click={if show.is_demonstrating { show.take_over() } else { play(@chosen) }}
      >
        if show.is_demonstrating {
          <Icon name={icons.hand}/>
          "Let me take over"
        } else {
          <Icon name={icons.play}/>
          "Show me"
        }
      </button>
      <details key={@chosen.name}><summary>"The answer"</summary><p>{@lesson.answer}</p></details>
    </tabs.Panel>
  </section>
}
