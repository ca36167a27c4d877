// What the console says. No text here ends with a line break.
import unicode
import ./block { Block }
import ./commands { choice_list }
import ./paint { Amounts, Component }
import ./plant { Body, Plant }
import ./shift { Action, Shift }

// Every line for standard error begins with the program's name.
pub fn error_line(problem: LogLine) -> LogLine { "canister: {problem}" }

// Lists what the function gives for each component, for a level or a total that's worked out.
fn list_by_component(milliliters: fn(Component) -> i128) -> Text {
  Component.all.map(component => "{component.label} {milliliters(component)} mL").join(", ")
}

// The same list, for amounts that are already known.
fn list_amounts(given: Amounts) -> Text { list_by_component(component => given.amount(component)) }

fn name(body: Body) -> Text { "{body.color} {body.model}" }

fn open_block(shift: Shift) -> read Block {
  proved require not shift.blocks.is_empty()

  shift.blocks[shift.blocks.size - 1]
}

// Returns an indented line for each component that is short, each after a line break.
fn shortages(block: Block, body: Body) -> Text {
  Component.all
    .filter(component => block.lacks(body.needs, component))
    .map(component => {
      needed = body.needs.amount(component)
      "\n  {component.label}: {block.left(component)} mL left, {needed} mL needed"
    })
    .join("")
}

// Ends a sentence with the reason for this body's advice.
fn reason(shift: Shift, body: Body) -> Text {
  match shift.advise(body) {
    :fits => "there is enough paint."
    :first_body => "no block is open."
    :other_color => "the open block is {open_block(shift).color}."
    :short_of_paint => "the canister is short:{shortages(open_block(shift), body)}"
  }
}

pub fn advice(shift: Shift, body: Body) -> Text {
  action = match shift.advise(body).action {
    :extend => "EXTEND block {shift.blocks.size}"
    :new => "start a NEW block"
  }

  "Advice for the {name(body)}: {action}, as {reason(shift, body)}"
}

pub fn choice_question(advised: Action) -> Text { "{choice_list} [{advised.name}]>" }

pub fn cannot_extend(shift: Shift, body: Body) -> Text { "Can't extend, as {reason(shift, body)}" }

pub fn override_question(shift: Shift, body: Body) -> Text {
  "A new block purges {list_amounts(shift.next_purge(body))}.\nOverride the advice?"
}

pub const end_question = "End the shift?"

fn levels(block: Block) -> Text {
  "Canister: {list_by_component(component => block.left(component))}."
}

// Describes the shift just after this body was painted.
pub fn painted(shift: Shift, body: Body) -> Text {
  proved require not shift.blocks.is_empty()

  block = open_block(shift)
  """
    Painted the {name(body)} as body {block.bodies.size} of block {shift.blocks.size}.
    {levels(block)}
    """
}

pub fn not_painted(body: Body) -> Text { "The {name(body)} was not painted." }

pub fn left_waiting(body: Body) -> Text { "the input ended while the {name(body)} was waiting." }

// Describes the shift just after this loss was taken.
pub fn lost(shift: Shift, loss: Amounts) -> Text {
  proved require not shift.blocks.is_empty()

  "Lost: {list_amounts(loss)}.\n{levels(open_block(shift))}"
}

// This is a single line, since a pipe's mistakes get one each.
pub fn cannot_lose(shift: Shift, loss: Amounts) -> Text {
  block = shift.blocks.last() else return "No block is open."
  short = Component.all
    .filter(component => block.lacks(loss, component))
    .map(component => "{component.label} {block.left(component)} mL")
  "Can't take off more than is left: {short.join(", ")}."
}

fn block_table(shift: Shift) -> Text {
  var rows: List<List<Text>> = [["Block", "Color", "Bodies"]]
  for index, block in shift.blocks {
    rows.push(["{index + 1}", block.color, "{block.bodies.size}"])
  }

  unicode.format_table(rows, [:right, :left, :right])
}

pub fn summary(shift: Shift) -> Text {
  var text = "Shift summary\n"
  if not shift.blocks.is_empty() { text += block_table(shift) }
  text += """
    Bodies: {shift.body_count()}
    Blocks: {shift.blocks.size}
    Purges: {shift.purges()}
    Paint used: {list_by_component(component => shift.used(component))}.
    Of that, purged: {list_by_component(component => shift.purged(component))}.
    """
  if Component.all.any(component => shift.lost(component) > 0) {
    text += "\nLost besides: {list_by_component(component => shift.lost(component))}."
  }

  text
}

// Returns a table with a row for each figure, after its names, or nothing if there are no figures.
// Each line comes after a line break.
fn figure_table(headings: [Text], entries: [(List<Text>, Amounts)]) -> Text {
  if entries.is_empty() { return "" }

  var rows: List<List<Text>> = [headings + ["Base coat", "Clear coat", "Hardener"]]
  for (names, given) in entries {
    rows.push(names + Component.all.map(component => "{given.amount(component)} mL"))
  }

  alignments = headings.map(_ => unicode.Align.left) + [:right, :right, :right]
  "\n" + unicode.format_table(rows, alignments).trim_end()
}

pub fn help(plant: Plant) -> Text {
  models = figure_table(["Model"], plant.models.map(model => ([model.name], model.needs)))
  needs = figure_table(
    ["Except for"],
    plant.needs.map(((color, model), given) => (["{color} {model}"], given)),
  )
  changes = figure_table(
    ["Except from", "To"],
    plant.changes.map(((from, to), given) => ([from.label(), to], given)),
  )
  """
    Type each body's color and model, such as {plant.example()}. Then press Enter to take
    the advice, or type {choice_list}. Between bodies, summary shows the
    shift so far, and end shows it and quits.
    After a test spray, a touch-up or a leak, type lost and the mL of base coat,
    clear coat and hardener, such as lost 200 0 50, to take them off the canister.
    Colors: {plant.colors.join(", ")}.{models}{needs}
    Full canister: {list_amounts(plant.capacity)}.
    Purge: {list_amounts(plant.purge)}.{changes}
    """
}
