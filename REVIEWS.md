# Reviews

## 2027-01-07, at 51b9593

I found no wrong answer and no panic. I found two plausible sites that take minutes.

### What I tried
- About 9,400 random files, each with one edit and varied options, through all five commands. A
  separate plain router judged every address of up to three segments from 17 words: chains,
  families, missed findings, `shorten`, the CDN's file in front of the site, and `compare`.
- Every Unicode character but NUL as an escape through `shortcuts`, broken escapes, byte order
  marks, odd line ends, keywords as names, malformed sets and the largest option values.
- An empty, missing or linked file, a folder, closed input, and a full or closed output.
- Over a dozen shapes of site, of 560 to 5,005 rules. Most took a few seconds at most.

### Bugs
Times are for a release build on four cores, with up to four runs at once.

**1. `check` needs 10 GB and over two minutes for 2,060 rules.** The site has 2,000 renamed stories,
40 renamed sections, rules that pad a month or a day with a zero, and one that drops a final slash.

    awk 'BEGIN { p = "{y}/{m}/{d}"
      for (i = 0; i < 2000; i++) printf "/{s}/%s/story-%d -> /{s}/%s/title-%d\n", p, i, p, i
      for (i = 0; i < 40; i++) printf "/old-%d/%s/{slug} -> /sec-%d/%s/{slug}\n", i, p, i, p
      for (i = 1; i <= 9; i++) printf "/{s}/{y}/%d/{d}/{slug} -> /{s}/{y}/0%d/{d}/{slug}\n", i, i
      for (i = 1; i <= 9; i++) printf "/{s}/{y}/{m}/%d/{slug} -> /{s}/{y}/{m}/0%d/{slug}\n", i, i
      printf "/{s}/%s/{slug}/ -> /{s}/%s/{slug}\n/{s}/%s/{slug} serve\n", p, p, p }' > padded.rules
    redirects check padded.rules

- Right: the report in seconds, within a laptop's memory. SPEC.md is about a newspaper with
  thousands of just such rules, and README.md says that 5,000 usually take a second or so. It warns
  that work grows with the families, but the most memory that it names is 500 MB.
- Seen: 141 s and 10.4 GB. One finding ends `and 8,204,096 more families`. With only 500 stories
  (560 rules), `check` and `shortcuts` each took about 30 s and 2.6 GB.

**2. `compare` takes over two minutes on a one-line edit of 5,001 rules, or on no edit.** The site
has 2,500 moved stories, 2,400 stories renamed for any date, and 100 renamed sections.

    awk 'BEGIN { p = "{y}/{m}/{d}"
      for (i = 0; i < 2500; i++) {
        d = sprintf("%d/%02d/%02d", 2000 + i % 23, 1 + i % 11, 1 + i % 28)
        printf "/sec-%d/%s/piece-%d -> /news/%s/piece-%d-new\n", i % 29, d, i, d, i }
      for (i = 0; i < 2400; i++) printf "/{s}/%s/story-%d -> /{s}/%s/title-%d\n", p, i, p, i
      for (i = 0; i < 100; i++) printf "/old-%d/%s/{slug} -> /sec-%d/%s/{slug}\n", i, p, i % 29, p
      printf "/{s}/%s/{slug} serve\n", p }' > mixed.rules
    sed 1d mixed.rules | redirects compare mixed.rules -

- Right: `compared: 5 diverted` in seconds, since the edit touches five addresses. README.md says
  "a few seconds at most for two ordinary files of 5,000 rules". It does warn that special cases
  that cross can take over a minute, but an ordinary mix of renames is enough for that.
- Seen: that answer after 139 s and 800 MB. The file against itself took 148 s, `check` 65 s and
  `shortcuts` 59 s. Without the first 2,500 rules, and with 2,000 stories and 40 sections, a
  one-line edit took 0.6 s. With them it took 79 s.

### Gaps for the owner to decide
These are as documented, or look deliberate. I tried each, and each could hurt a user.

- **Deleting pages above a catch-all passes `compare`.** Take `/news/{slug} serve` out from above
  `/{a}/{b} -> /` and `/ serve`. Every story now goes to the front page, and the result is
  `1 moved` with exit code 0. Should many pages that move to one address count as harm?
- **An empty OLD passes `compare`.** If `git show` fails in README.md's pipeline, all pages are
  gained and the exit code is 0, whatever the edit broke. Should a file with no rules be refused?
- **Some other servers' placeholders are still plain words.** With `/news/{slug} serve`, both
  `/old/(.+) -> /news/$1.html` and `/old/[slug] -> /news/[slug]` give `no problems`, though each
  was checked as a single address.
- **The case of letters always matters.** `/News -> /news` above `/news serve` gives `no problems`,
  and would loop on a server that ignores case.
- **No option shows a whole list of lines.** A dead end that ten rules lead to says
  `also reached from lines 1, 2, 3, 4, 5, ...5 more`, even with `--families 100`.
- **Nothing checks that the CDN's file is up to date.** If `/a` becomes a page after the file was
  made, its old `/a -> /c` hides that page. README.md says to make the file again.

## 2027-01-07, a second review, at c29110f

I found no wrong answer and no panic either. I found two files of under 100 rules that take minutes.

### What I tried
- About 25,000 random files of short patterns, nearly all with an edit too. They had ranges at the
  edges of a count of digits, padded and 18- and 19-digit numbers, and nested sets. Edits changed a
  set or added, replaced or shuffled rules. A separate plain router judged dead ends, the lengths of
  long chains, and the findings of `compare` with their order and `also reached from`.
- For the 1,900 of those with a long chain, the CDN's file, and `shorten` on its own output until
  nothing changed. It always settled, kept every destination and added no unreachable rule.
- The example file cut short at every byte, the same rules twice, a report read as rules, rules
  inside comments, a merge marker, mistyped arrows, UTF-16 and odd file names.
- Large sites with a mistake in a general rule, rules that lead back into themselves, 5,000 sets,
  and `--depth` and `--families` of a million. Apart from the two below, none took over 40 s.

### Bugs
Times are for a release build on four cores, with two runs at once. README.md warns that work grows
with the families, but all its slow cases have hundreds or thousands of rules.

**1. One forgotten `: year` makes `check` need 5.8 GB and two minutes for 47 rules.** The site has
45 renamed sections, and a last rule that moves the section in front of the date.

    awk 'BEGIN { p = "{y}/{m}/{d}"
      for (i = 0; i < 45; i++) printf "/old-%d/%s/{slug} -> /sec-%d/%s/{slug}\n", i, p, i, p
      print "/{s: word}/{y: year}/{m}/{d}/{slug} serve"
      printf "/%s/{s}/{slug} -> /{s}/%s/{slug}\n", p, p }' > reordered.rules
    redirects check reordered.rules

- Right: the loop through line 47, in seconds. It's just the mistake that the tool is there to find.
- Seen: `46 long chains, 1 loop` after 126 s and 5.8 GB. With 20 sections it took 5 s, and with 30,
  26 s. `compare` with line 1 deleted took 139 s. With `{y: year}` in line 47, `check` took 0.1 s.

**2. `check` takes 92 s, and `compare` over three minutes, on 96 rules that drop old prefixes.** The
site has 15 retired editions and formats. Each needs a rule for each length of address, up to six.

    awk 'BEGIN {
      n = split("amp mobile print wap text beta uk us au ca in nz asia europe africa", old)
      for (k = 1; k <= 6; k++) { p = p "/{p" k "}"
        for (i = 1; i <= n; i++) print "/" old[i] p " -> " p
        print p " serve" } }' > prefixes.rules
    redirects check prefixes.rules
    sed 1d prefixes.rules | redirects compare prefixes.rules -

- Right: both answers in seconds. The file has no loop, dead end or unreachable rule, and README.md
  gives `compare` "a few seconds at most for two ordinary files of 5,000 rules".
- Seen: `75 long chains` after 92 s and 1.1 GB, and `76 diverted` after 215 s and 660 MB.

### Gaps for the owner to decide
These too are as documented, or look deliberate, and I tried each.

- **An edit that adds a loop or a dead end passes `compare`,** if those addresses had no page
  before. Adding `/sale -> /nwes/sale`, `/a -> /b` and `/b -> /a` below `/news/{slug} serve` gives
  `no changes` and exit code 0. `check` finds them, but on an old site its exit code is 1 already.
- **Turning a redirect round passes `compare`.** From `/a -> /b` and `/b serve` to `/b -> /a` and
  `/a serve` is `1 moved`, with exit code 0. A cache that has kept the old redirect would loop.
- **A slip at the edge of a path becomes part of a word, and can hide a loop.** Above `/{x} serve`,
  `/a -> /b;` and `/b -> /a;` give `no problems`. So do `/a-->/b` and `/b-->/a`, whose patterns are
  read as `/a-` and `/b-`.
- **A shortcut can lead to another spelling of its own address.** For `/it's -> /b`, `/b -> /it%27s`
  and `/{x} serve`, `check` sees no loop, and `shortcuts` prints `/it's -> /it%27s`. Both files
  would loop on a server or CDN that reads escapes before it matches.
- **An id of 19 digits is a `word`.** `/s/{id: number}` doesn't match `/s/1234567890123456789`,
  though 64-bit ids are often that long, and a server's pattern for digits would take it.
