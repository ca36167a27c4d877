// A plain model of the console, in whole numbers. It works out the lines that an operator types,
// and every line that should be printed in reply. It shares no code with the console.
import ./plant { Model }

// What the operator does once the advice is shown.
pub type Habit =
  | agrees
  | tries_to_extend
  | insists_on_new
  | backs_down
  | cancels
  | cancels_an_override
  | mistypes

data PlainBlock { color: Text, bodies: Int }

pub type PlainShift {
  blocks: List<PlainBlock> = [],
  left: [Int; 3] = [0, 0, 0],
  used: [Int; 3] = [0, 0, 0],
  pub readonly typed: List<Text> = [],
  pub readonly printed: List<Text> = ["Type each body's color and model, or help, summary or end."],
}

pub fn PlainShift.new() -> PlainShift { PlainShift {} }

const labels: List<Text> = ["base coat", "clear coat", "hardener"]

fn in_words(amounts: [Int; 3]) -> Text {
  "base coat {amounts[0]} mL, clear coat {amounts[1]} mL, hardener {amounts[2]} mL."
}

fn PlainShift.answer(edit self, question: Str, line: Str) {
  @printed.push(question)
  @typed.push(line)
}

// Returns why a body can't join the open block, or none if it can.
fn PlainShift.obstacle(self, color: Str, needs: [Int; 3]) -> Text? {
  open = @blocks.last() else return "no block is open."
  if open.color != color { return "the open block is {open.color}." }

  var shortages = ""
  for i in 0..3 {
    if needs[i] > @left[i] {
      shortages += "\n  {labels[i]}: {@left[i]} mL left, {needs[i]} mL needed"
    }
  }

  if shortages.is_empty() { none } else { "the canister is short:{shortages}" }
}

type Outcome = extended | started | dropped

fn PlainShift.choose_new(edit self, fits: Bool, confirmation: Str) {
  @answer(choice_prompt(fits), "new")
  if fits {
    @printed.push("A new block purges base coat 300 mL, clear coat 200 mL, hardener 100 mL.")
    @answer("Override the advice? [y/N]", confirmation)
  }
}

fn choice_prompt(fits: Bool) -> Text {
  "extend, new or cancel [{if fits { "extend" } else { "new" }}]>"
}

fn PlainShift.choose(edit self, habit: Habit, obstacle: Text?) -> Outcome {
  fits = obstacle is none
  prompt = choice_prompt(fits)
  match habit {
    :agrees => @answer(prompt, "")
    :tries_to_extend => {
      @answer(prompt, "extend")
      if obstacle is some(reason) {
        @printed.push("Can't extend, as {reason}")
        @answer(prompt, "new")
      }
    }
    :insists_on_new => {
      @choose_new(fits, "yes")
      return :started
    }
    :backs_down => {
      @choose_new(fits, "no")
      if fits { @answer(prompt, "extend") }
    }
    :cancels | :cancels_an_override => {
      if fits and habit == :cancels_an_override { @choose_new(fits, "") }
      @answer(prompt, "cancel")
      return :dropped
    }
    :mistypes => {
      @answer(prompt, "yes")
      @printed.push("This body is still waiting. Type extend, new or cancel.")
      @answer(prompt, "")
    }
  }

  if fits { :extended } else { :started }
}

fn PlainShift.draw(edit self, amounts: [Int; 3]) {
  for i in 0..3 {
    @left[i] -= amounts[i]
    @used[i] += amounts[i]
    expect @left[i] >= 0
  }
}

pub fn PlainShift.arrive(edit self, color: Str, model: Model, habit: Habit) {
  name = "{color} {model.name}"
  needs = [model.base, model.clear, model.hardener]
  obstacle = @obstacle(color, needs)
  @answer("body>", name)
  @printed.push(match obstacle {
    none => "Advice for the {name}: EXTEND block {@blocks.size}, as there is enough paint."
    some(reason) => "Advice for the {name}: start a NEW block, as {reason}"
  })

  match @choose(habit, obstacle) {
    :dropped => {
      @printed.push("The {name} was not painted.")
      return
    }
    :started => {
      @blocks.push(PlainBlock { color, bodies: 0 })
      @left = [8000, 7000, 2500]
      @draw([300, 200, 100])
    }
    :extended => {}
  }

  @draw(needs)
  number = @blocks.size
  @blocks[number - 1].bodies += 1
  @printed.push("Painted the {name} as body {@blocks[number - 1].bodies} of block {number}.")
  @printed.push("Canister: {in_words(@left)}")
}

// Types summary or end.
pub fn PlainShift.summarize(edit self, keyword: Str) {
  @answer("body>", keyword)
  @printed.push("Shift summary")

  var width = "Color".size
  for block in @blocks { width = max(width, block.color.size) }
  if not @blocks.is_empty() { @printed.push("Block  {"Color".pad_end(width)}  Bodies") }
  for index, block in @blocks {
    number = "{index + 1}".pad_start(5)
    bodies = "{block.bodies}".pad_start(6)
    @printed.push("{number}  {block.color.pad_end(width)}  {bodies}")
  }

  @printed.push("Bodies: {@blocks.sum(block => block.bodies)}")
  @printed.push("Blocks: {@blocks.size}")
  @printed.push("Purges: {@blocks.size}")
  @printed.push("Paint used: {in_words(@used)}")
}
