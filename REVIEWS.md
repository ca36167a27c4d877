# Reviews

## 2027-01-07, of 0a5c20d

Two bugs, both in how a shift ends. None in the advice, the levels or the totals.

### What I tried
- 1,500 random plants against a model written for this review. The 460 with a body that can't fit were
  refused. On the rest, 225,000 piped lines gave the right advice, levels, totals, mistakes and exit
  codes. They had exact fits, losses of 1 mL too many, and names such as `lost`, `lost-x`, `200` and `-`.
- Odd amounts, byte order marks, Windows line ends, a line of 300 MB, and the console piped into itself.
- Plant files that were cut short, doubled, linked, endless, a pipe, a folder, or in UTF-16.
- At real terminals: Tab, Up, pastes, typing ahead, a tiny window, Ctrl-Z, a hang-up while suspended,
  held Ctrl-C and Ctrl-D, redirected output, a slow screen and a full disk.

### Bugs
Both use the largest plant that's allowed, whose `help` is about 400 KB:

    python3 - > full.txt <<'END'
    colors = [f"{a}{n}".ljust(20, "c") for a in "abcdef" for n in range(10)]
    models = [f"{a}{n}".ljust(20, "m") for a in "xyz" for n in range(10)]
    print("canister 8000 7000 2500\npurge 300 200 100")
    for c in colors: print("color", c)
    for m in models: print("model", m, "1000 900 300")
    for c in colors:
        for m in models: print("needs", c, m, "900 800 7")
        for to in colors: print("change", c, to, "100 100 0")
    END

Run `tmp/main --plant full.txt > shift.log` with `TERM=xterm`, on a pseudo-terminal that's read at about
100 KB a second, like a slow remote link. Accept `a0 x0`, and type `help`, which scrolls for four seconds.
In a local tmux it was over too soon for either bug to show.

**1. A signal loses the summary while the screen is behind.**
- Input: press Ctrl-C one second into the help, and again half a second later.
- Right answer: the summary isn't lost. If the shift ends, shift.log has it, with 1 body. NOTES.md
  promises it at SIGINT, SIGTERM and SIGHUP, and it's the shift's only record.
- What happened: the console died of SIGINT, with no summary on the screen, and shift.log was empty.
- A single Ctrl-C does the same at 11 KB a second, as on a serial line, with or without `> shift.log`.
- So does SIGTERM with the built-in figures. With `TERM=dumb` and `> shift.log`, accept `red van`, pause
  the screen with Ctrl-S, type `red van`, and send the signal. shift.log stays empty.

**2. In the line editor, a Ctrl-C between two prompts ends the shift without asking.**
- Input: press Ctrl-C just once, one second into the help.
- Right answer: `body>` again, with the shift as it was. In README.md, Ctrl-C only drops a body or says
  no. NOTES.md has it end the shift only at a terminal that can't edit lines, and the owner called the
  same loss by a stray Ctrl-D a fault.
- What happened: the summary was written and the console died of SIGINT. The open block and the
  canister's levels were gone, and a shift can't be resumed.
- It also happens on a fast screen, if Ctrl-C comes within about 5 ms of an answer. With 60 colors and
  30 models, two presses 1 to 5 ms apart at a waiting body ended the shift 15 times in 15. With the
  built-in figures, they had to be under 1 ms apart. Holding the key down didn't do it.

### For the owner to decide
Each of these was tried. They look deliberate, or are named in README.md or NOTES.md, but could hurt.
1. After a loss that's refused as too large, the advice still goes by the old levels. Accept
   `red sedan` and type `lost 6701 0 0`, a leak guessed 1 mL too high. For `red van` the advice is then
   to extend, "as there is enough paint". This is the open question in NOTES.md.
2. A mistyped loss that fits can't be taken back, and stays in the shift's totals.
3. With `| tee shift.log`, a Ctrl-C that ends the shift kills tee too, so the summary is neither on the
   screen nor in the file. At `TERM=dumb` that's any Ctrl-C. README.md only warns of a closed terminal.
4. With `> shift.log` on a full disk, `end` says that it couldn't write, and exits with 101. The summary
   isn't shown on the screen instead, so it's lost.
5. At `TERM=dumb`, Ctrl-\ (SIGQUIT) ends the shift with no summary.
6. With the output sent to another terminal, the operator's own shows only the prompts, and Enter
   paints the body on advice that they didn't see there.
7. Input that's cut short inside its last number is taken without warning. A pipe that ends with
   `lost 200 0 5`, for `50`, exits with 0. A plant file that ends with `needs red van 1900 1300 4`, for
   `450`, is accepted, and the hardener's level then reads high.

## 2027-01-07, a second look, of 3c7777f

Two more bugs, both about keys that are typed while the screen is behind. The code hasn't changed since
the review above, so its bugs stand. I didn't repeat its checks of the advice, levels and totals.

### What I tried
- The editor's other keys: Backspace and Ctrl-U typed ahead, Ctrl-R, Ctrl-S, Esc, Tab's lists with names
  out of order, pastes of several lines, and an Enter that's sent as CR LF.
- An early Enter, 0 to 200 ms after a body, and on paused, slow and lagging screens.
- Four signals and a closed terminal, each in 11 states of the editor and 6 at `TERM=dumb`, such as a
  half-typed loss, a search and an unfinished paste. Only SIGQUIT at `TERM=dumb` lost the summary (5 above).
- Ctrl-Z and then `bg`, `fg` or `kill %1`. An unset or unknown `TERM`, `NO_COLOR`, and `2> file`.
- Signals in the middle of 3,000,000 piped bodies. Each summary counted just the bodies that were painted.
- A program that pipes in a line at a time, closed streams, and `--plant` empty, twice or as `/dev/stdin`.
- 1,500 bodies typed and canceled in the editor, and 500 on the largest plant. Neither slowed or grew.

### Bugs
**1. A Backspace that's typed ahead can be dropped, so a loss that was corrected is taken uncorrected.**
- Input: use full.txt and the screen of 100 KB a second from above, with `TERM=xterm` and `> shift.log`.
  Accept `a0 x0`. Send `help`, Enter and `lost 2000` together, as a link does after a stall. A second
  later, while the help scrolls, type Backspace, ` 0 50` and Enter. Then type `end`.
- Right answer: the line is `lost 200 0 50`, which leaves 6600 mL of base coat. That's what the same keys
  give on a fast screen, and at `TERM=dumb`.
- What happened, 3 times in 3: `Lost: base coat 2000 mL, clear coat 0 mL, hardener 50 mL.`, with 4800 mL
  left, and 2000 mL in shift.log's `Lost besides`. Nothing is asked, and a loss can't be taken back.
- It also happens at a steady 8 keys a second, 3 times in 3. Type `help` and Enter twice, and `lost 2000`
  during the first help. Type the Backspace and the rest during the second. One `help` didn't do it.
- On a fast screen it takes a machine's timing. With the built-in figures, I sent `summary`, Enter and
  `lost 001`, and then Backspace, ` 0 0` and Enter up to 1.5 ms later. 9 tries in 150 lost 1 mL, not 0.

**2. On a slow or lagging screen, Enter accepts advice that hasn't been shown yet.**
- Input: use the built-in figures, on a pseudo-terminal that's read at 960 bytes a second, like a link of
  9600 baud. Accept `red sedan`. Type `help` and Enter, 0.2 s later `red van` and Enter, and 0.5 s later
  Enter again, while the help is still scrolling.
- Right answer: the van goes on waiting. NOTES.md says that an Enter that's pressed before the advice is
  shown doesn't accept it, and its rule 9 is the owner's own.
- What happened: `Painted the red van as body 2 of block 1.`, which can't be taken back. The advice came
  on the screen 1.9 s after that Enter with `TERM=xterm`, and 0.2 s after it with `TERM=dumb`.
- It needs no `help` if the screen lags. Leave it unread for half a second, and in that time type
  `red van` and two Enters, 0.2 s apart. Each of these did it 3 times in 3, with either `TERM`.
- A screen that's paused by Ctrl-S at `TERM=dumb` is fine: that Enter is ignored.

### For the owner to decide
Each of these was tried. They look deliberate, or come with the line editor, but could hurt.
1. A color may begin with `end`, and then completing it can end the shift. With `color endive`, type `en`
   and Tab. The line is now `end`, though it reads `endive van`, with the rest dimmed. Enter ends the
   shift without asking, and a shift can't be resumed.
2. Ctrl-R and Ctrl-S start a search, which neither `help` nor README.md mentions. After the advice, press
   Ctrl-S, and type `cancel` and Enter. The word is thrown away, and one more Enter paints the body. At
   `body>`, Ctrl-R, `summary` and Enter leave `black suv` on the line.
3. Ctrl-\ loses the summary in the line editor too, if it comes between two prompts, as during the slow
   `help` above. At a prompt it does nothing.
4. Two shifts' files that are piped in together, each closed by `end`, give just the first one's totals.
   Nothing says that the rest was left unread.
5. In a plant file, a CR with no LF doesn't end a comment, though an editor may show a new line there.
   `# Solid colors`, CR, `needs white van 2400 0 500` is accepted with the `needs` ignored, so the base
   coat's level reads high.
