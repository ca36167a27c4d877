// A plain model of the console, in whole numbers. It works out the lines that an operator types,
// and every line that should be printed in reply when they're piped in. It shares no code with the
// console.
import ./fixtures { Model }
import ./plain_plant { PlainPlant }

// What the operator does once the advice is shown.
pub type Habit =
  | agrees
  | tries_to_extend
  | insists_on_new
  | backs_down
  | cancels
  | cancels_an_override
  | mistypes
  | mistypes_a_confirmation

// What the operator does between two bodies.
pub type Aside =
  | asks_for_a_summary
  | leaves_a_blank
  | forgets_the_model
  | misspells
  | is_too_brief
  | loses_some
  | loses_too_much
  | mistypes_a_loss

// How much of one component is typed as lost. It goes by the level, so that edges are often met.
pub type Share = nothing | a_drop | half | all_but_a_drop | everything | a_drop_too_much

// How the input ends.
pub type Finish = types_end | goes_on_after_end | stops | stops_at_a_choice | stops_at_an_override

data PlainBlock { color: Text, bodies: Int }

pub type PlainShift {
  plant: PlainPlant,
  blocks: List<PlainBlock> = [],
  left: [Int; 3] = [0, 0, 0],
  used: [Int; 3] = [0, 0, 0],
  purged: [Int; 3] = [0, 0, 0],
  lost: [Int; 3] = [0, 0, 0],
  pub readonly typed: List<Text> = [],
  pub readonly printed: List<Text> = ["Type each body's color and model, or help, summary or end."],
  pub readonly errors: List<Text> = [],
}

pub fn PlainShift.new(plant: PlainPlant = PlainPlant.new()) -> PlainShift { PlainShift { plant } }

const labels: List<Text> = ["base coat", "clear coat", "hardener"]

fn in_words(amounts: [Int; 3]) -> Text {
  "base coat {amounts[0]} mL, clear coat {amounts[1]} mL, hardener {amounts[2]} mL."
}

fn PlainShift.answer(edit self, question: Str, line: Str) {
  @printed.push(question)
  @typed.push(line)
}

// Types a line that isn't understood.
fn PlainShift.slip(edit self, question: Str, line: Str, explanation: Str) {
  @answer(question, line)
  @printed.push(explanation)
  @errors.push("canister: line {@typed.size}: {explanation}")
}

// Returns why a body can't join the open block, or none if it can.
fn PlainShift.obstacle(self, color: Str, needs: [Int; 3]) -> Text? {
  open = @blocks.last() else return "no block is open."
  if open.color != color { return "the open block is {open.color}." }

  var shortages = ""
  for i in 0..3 {
    if needs[i] > @left[i] {
      shortages += "\n  {labels[i]}: {@left[i]} mL left, {needs[i]} mL needed"
    }
  }

  if shortages.is_empty() { none } else { "the canister is short:{shortages}" }
}

type Outcome = extended | started | dropped

fn PlainShift.purge_for(self, color: Str) -> [Int; 3] { @plant.purge(@blocks.last()?.color, color) }

// An override is only asked about for a body of the open block's color.
fn PlainShift.override_prompt(self) -> Text {
  purge = @purge_for(@blocks[@blocks.size - 1].color)
  "A new block purges {in_words(purge)}\nOverride the advice? [y/N]"
}

fn PlainShift.choose_new(edit self, fits: Bool, confirmation: Str) {
  @answer(choice_prompt(fits), "new")
  if fits { @answer(@override_prompt(), confirmation) }
}

fn choice_prompt(fits: Bool) -> Text {
  "extend, new or cancel [{if fits { "extend" } else { "new" }}]>"
}

fn PlainShift.choose(edit self, habit: Habit, obstacle: Text?) -> Outcome {
  fits = obstacle is none
  prompt = choice_prompt(fits)
  match habit {
    :agrees => @answer(prompt, "")
    :tries_to_extend => {
      @answer(prompt, "extend")
      if obstacle is some(reason) {
        @printed.push("Can't extend, as {reason}")
        @answer(prompt, "new")
      }
    }
    :insists_on_new => {
      @choose_new(fits, "yes")
      return :started
    }
    :backs_down => {
      @choose_new(fits, "no")
      if fits { @answer(prompt, "extend") }
    }
    :cancels | :cancels_an_override => {
      if fits and habit == :cancels_an_override { @choose_new(fits, "") }
      @answer(prompt, "cancel")
      return :dropped
    }
    :mistypes => {
      @slip(prompt, "yes", "This body is still waiting. Type extend, new or cancel.")
      @answer(prompt, "")
    }
    :mistypes_a_confirmation => {
      @answer(prompt, "new")
      if fits {
        @slip(@override_prompt(), "cancel", "Type yes or no.")
        @answer(@override_prompt(), "y")
      }

      return :started
    }
  }

  if fits { :extended } else { :started }
}

fn PlainShift.draw(edit self, amounts: [Int; 3]) {
  for i in 0..3 {
    @left[i] -= amounts[i]
    @used[i] += amounts[i]
    expect @left[i] >= 0
  }
}

fn PlainShift.announce(edit self, name: Str, obstacle: Text?) {
  @answer("body>", name)
  @printed.push(match obstacle {
    none => "Advice for the {name}: EXTEND block {@blocks.size}, as there is enough paint."
    some(reason) => "Advice for the {name}: start a NEW block, as {reason}"
  })
}

pub fn PlainShift.arrive(edit self, color: Str, model: Model, habit: Habit) {
  name = "{color} {model.name}"
  needs = @plant.needs(color, model)
  obstacle = @obstacle(color, needs)
  @announce(name, obstacle)
  match @choose(habit, obstacle) {
    :dropped => {
      @printed.push("The {name} was not painted.")
      return
    }
    :started => {
      purge = @purge_for(color)
      @blocks.push(PlainBlock { color, bodies: 0 })
      @left = @plant.canister()
      @draw(purge)
      for i in 0..3 { @purged[i] += purge[i] }
    }
    :extended => {}
  }

  @draw(needs)
  number = @blocks.size
  @blocks[number - 1].bodies += 1
  @printed.push("Painted the {name} as body {@blocks[number - 1].bodies} of block {number}.")
  @printed.push("Canister: {in_words(@left)}")
}

pub fn PlainShift.lose(edit self, shares: [Share; 3]) {
  var loss = [0, 0, 0], short = List<Text>()
  for i in 0..3 {
    loss[i] = match shares[i] {
      :nothing => 0
      :a_drop => 1
      :half => @left[i] / 2
      :all_but_a_drop => max(@left[i] - 1, 0)
      :everything => @left[i]
      :a_drop_too_much => @left[i] + 1
    }

    if loss[i] > @left[i] { short.push("{labels[i]} {@left[i]} mL") }
  }

  line = "lost {loss[0]} {loss[1]} {loss[2]}"
  if @blocks.is_empty() {
    @slip("body>", line, "No block is open.")
  } else if not short.is_empty() {
    @slip("body>", line, "Can't take off more than is left: {short.join(", ")}.")
  } else {
    @answer("body>", line)
    for i in 0..3 {
      @left[i] -= loss[i]
      @lost[i] += loss[i]
    }

    @printed.extend(["Lost: {in_words(loss)}", "Canister: {in_words(@left)}"])
  }
}

fn PlainShift.summarize(edit self) {
  @printed.push("Shift summary")

  var width = "Color".size
  for block in @blocks { width = max(width, block.color.size) }
  if not @blocks.is_empty() { @printed.push("Block  {"Color".pad_end(width)}  Bodies") }
  for index, block in @blocks {
    number = "{index + 1}".pad_start(5)
    bodies = "{block.bodies}".pad_start(6)
    @printed.push("{number}  {block.color.pad_end(width)}  {bodies}")
  }

  @printed.push("Bodies: {@blocks.sum(block => block.bodies)}")
  @printed.push("Blocks: {@blocks.size}")
  @printed.push("Purges: {@blocks.size}")
  @printed.push("Paint used: {in_words(@used)}")
  @printed.push("Of that, purged: {in_words(@purged)}")
  if @lost != [0, 0, 0] { @printed.push("Lost besides: {in_words(@lost)}") }
}

pub fn PlainShift.digress(edit self, aside: Aside) {
  match aside {
    :asks_for_a_summary => {
      @answer("body>", "summary")
      @summarize()
    }
    :leaves_a_blank => @answer("body>", "")
    :forgets_the_model => {
      @slip("body>", "red", "Type a color and a model, such as red sedan, or type help.")
    }
    :misspells => {
      explanation = "Unknown model. The models are coupe, hatchback, pickup, sedan, suv, van."
      @slip("body>", "red vna", explanation)
    }
    :is_too_brief => @slip("body>", "bl van", "Which color: black or blue?")
    :loses_some => @lose([:half, :a_drop, :nothing])
    :loses_too_much => @lose([:half, :nothing, :a_drop_too_much])
    :mistypes_a_loss => {
      @slip("body>", "lost 1 1", "Type lost and three amounts in mL, such as lost 200 0 50.")
    }
  }
}

// Types a body, and leaves it waiting.
fn PlainShift.abandon(edit self, color: Str, tries_to_override: Bool) {
  name = "{color} hatchback"
  obstacle = @obstacle(color, @plant.needs(color, :hatchback))
  fits = obstacle is none
  @announce(name, obstacle)
  if fits and tries_to_override {
    @answer(choice_prompt(fits), "new")
    @printed.push(@override_prompt())
  }

  @printed.extend([choice_prompt(fits), "The {name} was not painted."])
  @errors.push("canister: the input ended while the {name} was waiting.")
}

pub fn PlainShift.finish(edit self, finish: Finish) {
  match finish {
    :types_end | :goes_on_after_end => {
      @answer("body>", "end")
      if finish == :goes_on_after_end { @typed.extend(["pink bus", "red van"]) }
    }
    :stops => @printed.push("body>")
    :stops_at_a_choice | :stops_at_an_override => {
      color = @blocks.last()?.color else "red"
      @abandon(copy color, tries_to_override: finish == :stops_at_an_override)
      @printed.push("body>")
    }
  }

  @summarize()
}
