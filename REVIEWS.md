# Reviews

## 2027-01-09, at 5a4f4ab
**No bug found.**

### What I tried
I called the package from a separate project, and ran the demo.
- I compared 700,000 texts with a model of my own, and found no difference in settings, ports, connections, attachments, reasons or places. For a loop or a syntax mistake, I compared only the reason. 300,000 were chains over random catalogs, declarations and port limits, with several counts on a side and counts of 0. The rest mixed quotes, escapes, odd numbers, control characters and emoji. About 78,000 were accepted, and every reason for refusing came up.
- Another 30,000 such texts came back unchanged through `quote`.
- I tried the edges: 16 and 17 labels on the demo's `mix`, a million ports and just over, and counts of 2^56 and one more.
- I tried 400,000 stages in a line, backwards and in a loop, as many labels with written and raised counts, and as many declared entries. Each took under 2 s. Refusals of values with a million combining marks, joined emoji or escapes were explained in about 0.1 s.

### For the owner to decide
Each of these follows README.md or NOTES.md, but could hurt a user. `title` has one text option.
1. **A mistyped label is accepted if nothing is declared.** `split[a][b][c];[a][b][cc]mix` raises both counts to 3, and leaves `c` and `cc` open. The typo can be invisible: `blur[a];[a]blur` with a zero-width or no-break space after the first `a` connects nothing. Should such characters be refused in a label?
2. **A text value can swallow stages or lose characters, with no warning.** `title=it's,blur,title=that's` is one stage, whose text is `its,blur,title=thats`. `title=Hello`, a line break and `blur=2` is one stage too, since the comma is missing. `title=C\:\temp\new` gives `C:tempnew`. Should a quote inside a word, a bare line break in a value, or a backslash before a letter be refused?
3. **`max_ports` doesn't limit memory.** A megabyte of `w,w,…`, where `w` has 40 options, took 5 GB and 7 s. If `w` has no ports, it still took 4.7 GB with `max_ports: 1000`. Should stages or settings have a limit too?
4. **A chain can be refused though its entries could be made to fit.** With the inputs `logo` (optional) and `in` (required), `blur` is refused for leaving `in` unused, which the owner has settled. It also happens with required entries alone: if a stage takes an `x` and a `y`, the first entry can feed either, and the second only an `x`, then the `y` is refused for having nothing to attach to.
