// A game as the plain model sees it, from which tests work out what the program should print.
import ./game { HeadStart, Setup }
import ./model { Layout, Step }
import ./position { Crow }

pub data Story { setup: Setup, steps: List<Step> }

pub fn Story.layout(self) -> Layout { @steps.last()?.next else model.laid_out(@setup) }

pub fn Story.with_steps(self, more: [Step]) -> Story { Story { ..self, steps: @steps + more } }

pub fn Story.drunk(self, crow: Crow) -> Int {
  @steps.filter(step => step.crow == crow).sum(step => step.sips)
}

// The lead that a crow has now.
pub fn Story.lead(self, crow: Crow) -> Int {
  head_start = @setup.head_start
  extra = if head_start.crow == :long { head_start.sips } else { -head_start.sips }
  lead = @drunk(:long) - @drunk(:strong) + extra
  if crow == :long { lead } else { -lead }
}

// The lead that a crow ends with, under best play from here.
pub fn Story.final_lead(self, crow: Crow) -> Int {
  gain = model.long_gain(@layout())
  @lead(crow) + if crow == :long { gain } else { -gain }
}

pub fn Story.loss(self, step: Step) -> Int {
  @final_lead(step.crow) - @with_steps([step]).final_lead(step.crow)
}

pub fn Story.has_mistake(self) -> Bool {
  for index, step in @steps {
    if Story { ..self, steps: @steps[..index] }.loss(step) > 0 { return true }
  }

  false
}

pub fn Story.best_step(self) -> Step {
  model.best_step(@layout()) else panic("the game isn't over")
}

pub fn Story.sips_line(self) -> Text {
  HeadStart { crow: favored, sips } = @setup.head_start
  scores = Crow.all.map(crow => {
    extra = if crow == favored and sips > 0 { " plus a head start of {sips}" } else { "" }
    "{crow.title} {@drunk(crow)}{extra}"
  })

  "Sips: {scores.join(", ")}"
}
