# Reviews

## 2027-01-09, at 5a4f4ab
**No bug found.**

### What I tried
I called the package from a separate project, and ran the demo.
- I compared 700,000 texts with a model of my own, and found no difference in settings, ports, connections, attachments, reasons or places. For a loop or a syntax mistake, I compared only the reason. 300,000 were chains over random catalogs, declarations and port limits, with several counts on a side and counts of 0. The rest mixed quotes, escapes, odd numbers, control characters and emoji. About 78,000 were accepted, and every reason for refusing came up.
- Another 30,000 such texts came back unchanged through `quote`.
- I tried the edges: 16 and 17 labels on the demo's `mix`, a million ports and just over, and counts of 2^56 and one more.
- I tried 400,000 stages in a line, backwards and in a loop, as many labels with written and raised counts, and as many declared entries. Each took under 2 s. Refusals of values with a million combining marks, joined emoji or escapes were explained in about 0.1 s.

### For the owner to decide
Each of these follows README.md or NOTES.md, but could hurt a user. `title` has one text option.
1. **A mistyped label is accepted if nothing is declared.** `split[a][b][c];[a][b][cc]mix` raises both counts to 3, and leaves `c` and `cc` open. The typo can be invisible: `blur[a];[a]blur` with a zero-width or no-break space after the first `a` connects nothing. Should such characters be refused in a label?
2. **A text value can swallow stages or lose characters, with no warning.** `title=it's,blur,title=that's` is one stage, whose text is `its,blur,title=thats`. `title=Hello`, a line break and `blur=2` is one stage too, since the comma is missing. `title=C\:\temp\new` gives `C:tempnew`. Should a quote inside a word, a bare line break in a value, or a backslash before a letter be refused?
3. **`max_ports` doesn't limit memory.** A megabyte of `w,w,…`, where `w` has 40 options, took 5 GB and 7 s. If `w` has no ports, it still took 4.7 GB with `max_ports: 1000`. Should stages or settings have a limit too?
4. **A chain can be refused though its entries could be made to fit.** With the inputs `logo` (optional) and `in` (required), `blur` is refused for leaving `in` unused, which the owner has settled. It also happens with required entries alone: if a stage takes an `x` and a `y`, the first entry can feed either, and the second only an `x`, then the `y` is refused for having nothing to attach to.

## 2027-01-09, at c95dd48
**No bug found.** This review looked where the one above didn't.

### What I tried
I called the package from separate projects, and ran the demo.
- **Where a syntax mistake is.** I cut short or damaged 200,000 chains, and compared them with a reader of my own. The same 119,000 were refused for their syntax, each at the same place.
- **Where a loop is.** I wrote out 60,000 known graphs with labels and commas. Each of the 26,000 with a loop was refused at a real one, from its first-written stage, and the rest came back in a runnable order. Parsing them in 64 tasks with one catalog gave the same answers.
- **Numbers.** 280,000 spellings, each given to a number and to an integer option, agreed with Python bit for bit. They included ties between two floats, subnormals, huge exponents and a million digits.
- **Large catalogs.** 100,000 small parses against 100,000 stages took 0.06 s, and a stage with 10,000 counts took 0.3 s. Attaching 100,000 ports of 1,000 types took 1.3 s. Names, labels, numbers and runs of spaces of several megabytes each took under 0.3 s.
- **Carets.** After 23 samples of scripts and emoji, 21 were where Python's `wcwidth` puts them. The other two, `हिन्दी` and an odd number of flag letters, were one column off.
- **Shipping.** `stet release` passes for the package and for a caller, and so does the caller's `stet prove deps`. A plan outlives its text and its catalog.

### For the owner to decide
These go on from the four above. Each follows README.md or NOTES.md, but could hurt a user.

5. **A leftover port can take the main output.** With the outputs `out` (required) and `spare` (optional), both images, `split,blur` gives `out` the unblurred picture and `spare` the blurred one, since split's second output is written first. Should the last stage of a chain choose first?
6. **A comma can join nothing, though one side has a port waiting.** In the demo, `[in]blur,[in]threshold` thresholds the unblurred picture. With the inputs `in` and `logo` (optional), and the outputs above, `blur[out],blur` blurs the logo into `spare`. The notes allow a comma with no ports to join. Should it be refused if just one side has unlabeled ports?
7. **Double quotes don't quote, and brackets end a value.** If `title` has the text options `words` and `font`, then `title="12:30"` is accepted with the words `"12` and the font `30"`. With no outputs declared, `title=Draft [2]` has the words `Draft`, and labels its output `2`. Should a value that begins with a bare `"` be refused?
8. **Printing a refusal or a label can send control characters to the terminal.** README.md says to use `explain`, but `"{refusal}"` keeps an escape character that's in a label. The demo, which callers may copy, prints labels as they are: `blur[`, an escape and `c]` makes it print the code that resets a terminal. Should `"{refusal}"` and the demo blank them too?
9. **`explain` is hard to read for a long chain.** It puts the whole text on one line, so a mistake at the end of ten short lines gets its caret at column 142. In an 80-column terminal both lines wrap, and the caret is no longer just below the mistake. Should it show only the lines at fault?
