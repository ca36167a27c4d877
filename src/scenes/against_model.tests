// Compares every line that a piped shift prints with the plain model in src/plain_shift.tests.
import server/scenarios { CommandResult }
import ../fixtures { Color, Model }
import ../main { with_console }
import ../plain_plant { PlainPlant }
import ../plain_shift { Aside, Finish, Habit, PlainShift, Share }
import ./helpers { as_lines, run_piped }

// Ends the shift, and expects the console to print and report just what the plain model did.
fn check_against(take plain: PlainShift, finish: Finish, plant_file: Str? = none) {
  plain.finish(finish)
  with_console(() => {
    expect run_piped(plain.typed, plant_file) == CommandResult {
      exit_code: if plain.errors.is_empty() { 0 } else { 1 },
      stdout: as_lines(plain.printed),
      stderr: as_lines(plain.errors),
    }
  })
}

// A few bodies in a row that are alike, so that canisters often run short.
data Batch { new_color: Color?, model: Model, count: BatchSize, habit: Habit, aside: Aside? }
type BatchSize = Int where 1 <= it <= 6

test "a shift matches a plain model" (batches: List<Batch>, finish: Finish) with scenarios {
  var plain = PlainShift.new(), color = Color.red
  for batch in batches {
    color = batch.new_color else color
    for _ in 0..batch.count { plain.arrive(color.name, batch.model, batch.habit) }
    if batch.aside is some(aside) { plain.digress(aside) }
  }

  check_against(plain, finish)
}

// A generated shift tends to have many mistakes, and one would hide another from the exit code.
test "any one mistake fails a piped run, and nothing else does" with scenarios {
  aside = each(Aside.all)
  habit = each(Habit.all)
  finish = each(Finish.all)
  var plain = PlainShift.new()
  plain.arrive("red", :sedan, :agrees)
  plain.digress(aside)
  plain.arrive("red", :van, habit)
  check_against(plain, finish)
}

// This reaches each kind of shortage on every run, which generated shifts may not.
test "a long shift with every pair of models matches the plain model" with scenarios {
  habit = each(Habit.all)
  var plain = PlainShift.new()
  for index, first in Model.all {
    for offset, second in Model.all {
      color = Color.all[(index + offset) % Color.all.size].name
      for _ in 0..4 { plain.arrive(color, first, :agrees) }
      for _ in 0..5 { plain.arrive(color, second, habit) }
    }
  }

  if habit == :agrees {
    for label in ["base coat", "clear coat", "hardener"] {
      expect plain.printed.any(line => line.contains("short:\n  {label}"))
    }
  }

  check_against(plain, :types_end)
}

test "every kind of loss, twice in a block, matches the plain model" with scenarios {
  base = each(Share.all)
  var plain = PlainShift.new()
  for clear in Share.all {
    for hardener in Share.all {
      plain.arrive("red", :sedan, :insists_on_new)
      for _ in 0..2 { plain.lose([base, clear, hardener]) }
      plain.arrive("red", :van, :tries_to_extend)
    }
  }

  check_against(plain, :types_end)
}

// With few colors and models, and round amounts, figures often apply and bodies often fit exactly.
type FewColors = red | blue | white
type Portions = Int where 0 <= it <= 4
type Subject = canister | purge | needs(FewColors, is_van: Bool) | change(FewColors?, FewColors)
data Figure { subject: Subject, portions: [Portions; 3] }
data Visit { loss: [Share; 3]?, color: FewColors, is_van: Bool, count: BatchSize, habit: Habit }

fn van_or_suv(is_van: Bool) -> Model {
  if is_van { :van } else { :suv }
}

fn plain_plant_of(figures: [Figure]) -> PlainPlant {
  var generated = PlainPlant.new()
  generated.figures["canister"] = [5000, 4000, 4000]
  for figure in figures {
    var amounts = [0, 0, 0]
    for i in 0..3 { amounts[i] = 500 * figure.portions[i] }
    words = match figure.subject {
      :canister => {
        for edit amount in amounts { amount += 2000 }
        "canister"
      }
      :purge => "purge"
      :needs(color, is_van) => {
        amounts[0] += 500
        "needs {color.name} {van_or_suv(is_van).name}"
      }
      :change(from, to) => "change {from?.name else "*"} {to.name}"
    }

    generated.figures[words] = amounts
  }

  generated
}

test "any plant is refused, or runs a shift, just as a plain model does" (
  figures: List<Figure>,
  visits: List<Visit>,
  finish: Finish,
) with scenarios {
  generated = plain_plant_of(figures)
  if generated.is_unworkable() {
    with_console(() => {
      ran = run_piped(["red van", ""], generated.file())
      expect ran.exit_code == 2 and ran.stdout == "" and ran.stderr.count("a full canister") == 1
    })

    return
  }

  var plain = PlainShift.new(generated)
  for visit in visits {
    if visit.loss is some(shares) { plain.lose(shares) }
    for _ in 0..visit.count {
      plain.arrive(visit.color.name, van_or_suv(visit.is_van), visit.habit)
    }
  }

  check_against(plain, finish, generated.file())
}
