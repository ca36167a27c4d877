# Notes

## Open questions
None.

## Rules that must always hold
1. A block is extended only if the body has its color, and every component that the body needs is
   still in the canister. Extending is advised exactly then, so no needless purge is ever advised.
2. The canister's levels are a full canister less the open block's purge, its bodies' needs and its
   losses. No component ever goes below zero.
3. A color change always refills the canister with the new color, less the purge, so no body is
   painted in another color than its own.
4. The summary's paint used equals every painted body's own needs plus the purges really taken.
5. A plant that's accepted can paint each of its bodies in a new block, whatever came before.
6. A body that the operator accepts is painted exactly once. Any other leaves the shift as it was.
7. The advice is never overridden unless the operator was asked, and said yes.
8. Each loss that's taken is counted exactly once in the summary's totals. One that's refused changes
   nothing, and a loss of more than is left of any component is refused whole.
9. At a terminal, a blank Enter counts only from about a tenth of a second after the terminal has taken
   the advice and its question, even if it hasn't drawn them yet. Apart from that, what the operator
   types means the same on a slow screen as on a fast one.
10. A piped run that exits with 0 understood every line that it read, painted every body that
    wasn't canceled, and took every loss.
11. In the line editor, the keyboard ends a shift only by `end`, or by a yes to `End the shift?`.
12. A shift that SIGINT, SIGTERM or SIGHUP ends leaves its whole summary in the output's file, once,
    whatever the screen is doing.

## Other rules

### Paint
- A canister that runs short in one color gets a new block, a refill and a purge.
- The shift's first fill costs a purge, and one of 0 mL counts, so there are as many purges as blocks.
- Paint that's left in the canister at a change isn't counted as used.

### Losses
- A loss's amounts are only digits, from 0 to 1000000. Its form is checked before anything else.
- A loss that's too large is told the level of each component that's short. Advice goes on by the old
  levels until the operator types a loss that fits.
- A loss may empty the canister, and the block still stays open.
- `lost 0 0 0` doesn't bring the summary's `Lost besides` line.
- A plant may have a color named `lost`. A line that begins with that word is a loss, unless it has two
  words, which begin one of the plant's colors and one of its models. Then it's read as a body.

### The plant file
- An amount is only digits, and `#` starts a comment even inside a word. A comment may be in any
  encoding, and a UTF-8 byte order mark at the start is ignored.
- A body that wouldn't fit is reported alone: the first in the file's order, with one component.
- A `change *` that no color would take, or a model's figures that every color replaces, needn't fit.

### What's typed
- A line that isn't understood is explained and asked for again. At a terminal, it doesn't affect
  the exit code.
- On plain lines, a yes is `y` or `yes`, and a no is `n`, `no` or a blank. Nothing else is understood.
- An Enter that's too early leaves the body waiting. A choice that's named may be typed ahead.
- A last piped line counts even if it has no line break. At a terminal, a line only counts at Enter.
- Messages give `red sedan` as their example, or the first color and model if the plant has none.

### Completion
- A whole name wins over a longer one that begins with it, when it's entered, in Tab and in suggestions.
  So `red` and Tab gives `red`, and `red` never suggests `red-pearl`.
- Tab's lists, complaints and `help` have the names in the plant's order. Suggestions and Up put `red`
  ahead of `red-pearl`, even after just `r`, and even if the file has it later.
- Suggestions follow words in lower case, capitalized or in capitals, with one space between them.
  Tab completes any other spelling too.
- Tab lists `summary`, `help`, `end` and `lost` after the colors, or among them if those are
  alphabetical. It puts a space after `lost`, and then offers models only if a color begins that way.
- Up and Down go through all the colors and models, then their other spellings, and not through
  earlier lines.

### Terminals
- In the line editor, Ctrl-R, Ctrl-S and Ctrl-\ do nothing. A key that's pressed while the console is
  printing waits for the next prompt, so Ctrl-C doesn't cut `help` short, and Ctrl-S doesn't pause it.
- The line editor has the keyboard from the first line that's printed until just before the summary.
  It lets go at Ctrl-Z, for about 20 ms if there's no shell to go back to. A Ctrl-C then is a SIGINT.
- While the line editor's screen is behind, keys that are typed after `end` may not reach the shell.
- A terminal that can't edit lines (`TERM=dumb`) gets plain ones. There Ctrl-C is a SIGINT and Ctrl-D
  is the end of input, so either ends the shift at any prompt.
- An output that goes to any terminal counts as the operator's screen. The console doesn't check
  that it's the terminal that they're typing at.
- At a terminal, if both standard output and standard error are redirected, the console reads nothing,
  says why, and exits with 2.

### How a shift ends
- At `End the shift?`, Enter, a no, Ctrl-C or Ctrl-D goes back to the shift.
- The summary is also printed when the input ends or the terminal goes away, and when the input can't
  be read (exit code 1). Neither these nor a signal asks first, and a waiting body isn't painted.
- In the line editor, a SIGQUIT from another program ends the shift as SIGTERM does.
- At a signal, text that the screen hasn't taken is dropped, and so are a pipe's mistakes that standard
  error hasn't taken.
