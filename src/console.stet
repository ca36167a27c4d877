// The conversation with the operator: a body, the advice, a choice, and what remains.
import screen_io
import terminal
import ./commands
import ./completion { body_suggestions, complete_choice, complete_command }
import ./operator { Operator }
import ./paint { Amounts, Component }
import ./plant { Body }
import ./report
import ./shift { Action, Shift }

// The bodies that the operator has typed, in order.
spec fn arrivals() -> [Body] {
  commands.parse_command.calls.filter_map(call => match call.result {
    some(:arrival(body)) => body
    else => none
  })
}

// What was chosen for each of them. It's none for a body that was canceled, or left waiting.
spec fn choices() -> [Action?] { choose_action.calls.map(call => call.result else none) }

// Those of the bodies for which an action was chosen.
spec fn accepted(bodies: [Body], actions: [Action?]) -> [Body] {
  body = bodies.last() else return []
  action = actions.last() else return []
  earlier = accepted(bodies[..bodies.size - 1], actions[..actions.size - 1])
  if action is none { earlier } else { earlier + [body] }
}

// The well-formed losses that the operator has typed, in order.
spec fn losses() -> [Amounts] {
  commands.parse_command.calls.filter_map(call => match call.result {
    some(:loss(loss)) => loss
    else => none
  })
}

// Whether each of them fitted what was left in an open block.
spec fn fitted() -> [Bool] { Shift.can_lose.calls.map(call => call.result == some(true)) }

// The total of those that did.
spec fn total_taken(typed: [Amounts], fits: [Bool], component: Component) -> Int {
  loss = typed.last() else return 0
  fit = fits.last() else return 0
  earlier = total_taken(typed[..typed.size - 1], fits[..fits.size - 1], component)
  if fit { earlier + loss.amount(component) } else { earlier }
}

// True if the shift has just the bodies that the operator has accepted, each once and in order,
// a purge for each new block that they chose, and each loss that fitted, once.
pub spec fn is_as_chosen(shift: Shift) -> Bool {
  arrivals().size == choices().size
    and shift.painted() == accepted(arrivals(), choices())
    and shift.purges() == choices().count(action => action == :new)
    and losses().size == fitted().size
    and every component in Component.all {
      shift.lost(component) == total_taken(losses(), fitted(), component)
    }
}

// True if every command and choice was understood, each body that was dropped was canceled, and
// every loss was taken.
pub spec fn is_nothing_missed() -> Bool {
  not commands.parse_command failed _
    and not commands.parse_choice failed _
    and choices().count(action => action is none) == cancellations()
    and not fitted().has(false)
}

spec fn cancellations() -> Int {
  commands.parse_choice.calls.count(call => call.result == some(:cancel))
}

// True once the operator has taken the advice, confirmed an override or canceled.
spec fn is_settled(advised: Action) -> Bool {
  commands.parse_choice returned :cancel
    or (any commands.parse_choice returned choice { choice == :paint(advised) })
    or Operator.confirm returned true
}

// Asks what to do with the body until the answer is safe. Returns none if it isn't to be painted.
fn choose_action(edit operator: Operator, shift: Shift, body: Body) -> Action? {
  claim if succeeds and result is some(action) { shift.allows(body, action) }
  claim if succeeds and result is some(action) and action != shift.advise(body).action {
    last Operator.confirm returned true
  }

  // What's done is what the operator chose last, and a body is only dropped at their word.
  claim if succeeds and result is some(action) {
    last commands.parse_choice returned :paint(action)
  }

  claim if succeeds and result is none {
    last commands.parse_choice returned :cancel or last Operator.ask returned :interrupted | :eof
  }

  claim if fails { Operator.ask failed _ or Operator.confirm failed _ }
  claim operator.is_piped() == (old operator).is_piped()

  // In a pipe, a choice that isn't understood is a mistake, and so is a body that's left waiting.
  claim if succeeds and operator.is_clean_pipe() {
    (old operator).is_clean_pipe()
      and not commands.parse_choice failed _
      and cancellations() == if result is none { 1 } else { 0 }
  }

  // Each line typed is read as a choice, and once one settles it, nothing more is asked.
  claim before commands.parse_choice(line, default) {
    default == shift.advise(body).action
      and last Operator.ask returned :text(typed)
      and typed == line
  }

  claim before Operator.ask { Operator.ask.calls.size == commands.parse_choice.calls.size }
  claim before Operator.ask { not is_settled(shift.advise(body).action) }
  claim before Operator.confirm { not is_settled(shift.advise(body).action) }

  advised = shift.advise(body).action
  loop {
    invariant if operator.is_clean_pipe() {
      (old operator).is_clean_pipe() and not commands.parse_choice failed _ and cancellations() == 0
    }

    :text(line) = operator.ask(report.choice_question(advised), complete_choice) else {
      operator.note_mistake(report.left_waiting(body))
      return none
    }

    choice = commands.parse_choice(line, advised) catch mistake {
      operator.reject_line(mistake.message)
      continue
    }

    :paint(action) = choice else return none
    if action == advised { return action }

    if not shift.allows(body, action) {
      operator.tell(report.cannot_extend(shift, body))
    } else if operator.confirm(report.override_question(shift, body)) {
      return action
    }
  }
}

fn handle_arrival(edit operator: Operator, edit shift: Shift, body: Body) {
  proved require shift.plant.makes(body)

  // The advice is only overridden after a yes that was given for this body.
  claim before Shift.paint(before_painting, painted, action) {
    painted == body
      and (action == before_painting.advise(body).action or last Operator.confirm returned true)
  }

  // The operator is told this body's advice before they're asked anything.
  claim before Operator.ask {
    last report.advice(shift: old shift, body: body) returned advice
      and Operator.tell(text: advice) called
  }

  // The operator is asked about this body once.
  claim choices().size == 1
  claim before choose_action(_, asked_of, asked_about) {
    identical(asked_of, old shift) and asked_about == body
  }

  // A body that's accepted is painted exactly once, in the way that was chosen. Any other leaves
  // the shift as it was.
  claim if choices()[0] is some(action) {
    shift.painted() == (old shift).painted() + [body]
      and shift.purges() == (old shift).purges() + if action == :new { 1 } else { 0 }
  } else {
    identical(shift, old shift)
  }

  claim every component in Component.all { shift.lost(component) == (old shift).lost(component) }
  claim if fails { identical(shift, old shift) }
  claim operator.is_piped() == (old operator).is_piped()
  claim if succeeds and operator.is_clean_pipe() {
    (old operator).is_clean_pipe() and is_nothing_missed()
  }

  operator.tell(report.advice(shift, body))
  action = choose_action(edit operator, shift, body) else {
    operator.tell(report.not_painted(body))
    return
  }

  shift.paint(body, action)
  operator.tell(report.painted(shift, body))
}

fn handle_loss(edit operator: Operator, edit shift: Shift, loss: Amounts) {
  // A loss that fits is taken once, as it was typed. Any other changes nothing, and is a mistake.
  claim fitted() == [(old shift).can_lose(loss)]
  claim if fitted()[0] {
    every component in Component.all {
      shift.lost(component) == (old shift).lost(component) + loss.amount(component)
    }
  } else {
    identical(shift, old shift) and not operator.is_clean_pipe()
  }

  claim if operator.is_clean_pipe() { (old operator).is_clean_pipe() and is_nothing_missed() }
  claim operator.is_piped() == (old operator).is_piped()
  claim Operator.ask never called and Operator.confirm never called

  if not shift.can_lose(loss) {
    operator.reject_line(report.cannot_lose(shift, loss))
    return
  }

  shift.lose(loss)
  operator.tell(report.lost(shift, loss))
}

// Takes bodies and losses until the operator ends the shift, or the input ends.
pub fn run(edit operator: Operator, edit shift: Shift) {
  proved require shift.blocks.is_empty()
  claim never uses Shift.paint except [handle_arrival]
  claim never uses Shift.lose except [handle_loss]
  claim never uses Console except [Operator.tell, terminal.prompt, screen_io.ScreenIo]
  claim before commands.parse_command(line, _) {
    last Operator.ask returned :text(typed) and typed == line
  }

  // The shift goes on until the operator or the input ends it. A Ctrl-D in the editor needs a yes.
  claim if succeeds {
    last commands.parse_command returned :keyword(:end)
      or (last Operator.ask returned :eof
        and (not operator.is_still_there()
          or Operator.confirm(question: report.end_question) returned true))
  }

  claim if fails { Operator.ask failed _ or Operator.confirm failed _ }

  claim before report.summary(summarized) { identical(summarized.plant, old shift.plant) }
  claim before report.summary(summarized) { is_as_chosen(summarized) }

  // This holds even if reading fails, or a signal cancels it.
  claim is_as_chosen(shift) and identical(shift.plant, old shift.plant)

  claim if succeeds and operator.is_clean_pipe() { is_nothing_missed() }
  claim operator.is_piped() == (old operator).is_piped()

  operator.tell("Type each body's color and model, or help, summary or end.")
  suggestions = body_suggestions(shift.plant)
  loop {
    invariant is_as_chosen(shift)
    invariant if operator.is_clean_pipe() { is_nothing_missed() }
    invariant operator.is_piped() == (old operator).is_piped()

    answer = operator.ask("body>", typed => complete_command(typed, shift.plant), suggestions)
    line = match answer {
      :text(typed) => typed
      :interrupted => continue
      :eof => {
        if operator.is_still_there() and operator.confirm(report.end_question) { return }

        // The terminal may also have gone away during the question.
        if not operator.is_still_there() { return }
        continue
      }
    }

    command = commands.parse_command(line, shift.plant) catch mistake {
      operator.reject_line(mistake.message)
      continue
    }

    match command {
      :arrival(body) => handle_arrival(edit operator, edit shift, body)
      :loss(loss) => handle_loss(edit operator, edit shift, loss)
      :keyword(:summary) => operator.tell(report.summary(shift))
      :keyword(:help) => operator.tell(report.help(shift.plant))
      :keyword(:end) => return
      :blank => {}
    }
  }
}
