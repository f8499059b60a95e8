# Reviews

## 2027-01-09, of 070d040

This looks where the review below didn't. The code is the same.

### What I tried
- 4,000 random plans of up to 25 sections of eight lanes, with up to three ramps at a joint. Each kept its weaves and movements when it was mirrored, driven backwards, or had every section cut in two. Shuffling its feeds left the report the same.
- The room between ramps, which README.md says isn't proved. In those plans, no sign or warning mark lay on another, on the pavement or off the page.
- 30,000 plans with words and lines swapped, dropped or repeated. Each was refused with code 1, or gave well-formed XML.
- Names with control, format and space characters, and names that look like XML. Those that were accepted came back whole from the SVG.
- Pictures in Chromium, for what hides what: diamonds, bridges and overlapping weaves.
- A socket, a closed input and a half-read file as the plan, and `-o` aimed at a named pipe, a dangling link and `/dev/stdout`.
- `--room` on 5,000 sections of 1 m or 10 m, and on 4,000 ordinary ones. The slowest took 13 s.

I found no wrong route, count or crossing, and no panic.

### Bugs
All three are small.

1. **`-o` destroys a large plan that comes as a here-string.** In bash 5.2:

       { for i in $(seq 3000); do printf 'section "S%s" 500m a : b\nfeed a b\n' $i; done
         echo 'section "End" 500m a : b'; } > tmp/big.plan
       tmp/main - -o tmp/big.plan <<< "$(cat tmp/big.plan)"

   It should refuse with code 2, since NOTES.md says that `-o` never replaces the plan. It does refuse with 300 sections, or if this plan comes through `cat … |`. Here it exited with 0, and the plan was replaced by the SVG. The command is an unusual one, but the plan is lost.

2. **A lane change's diamond can sit squarely on another journey's line.**

       section "A" 500m a : b
       feed a b
       entrance right "On 1" to b
       section "B" 900m a : b
       feed a b
       entrance right "On 2" to b
       section "C" 900m a : b
       feed a b
       exit right "Off" from b
       section "D" 500m a : b
       journey from start lane b to end
       journey from "On 1" to end
       journey from "On 2" to end
       journey from start lane b to "Off"
       journey from start lane a to "Off"

   Journey 1 has no lane changes, so by rule 7 in NOTES.md its line should pass no diamond. It runs through the very middle of journey 5's, at (864, 195), which is clear of the dashed line. Only the colour says whose it is. Add four more of `journey from start lane b to "Off"` before the last line, and the diamond is journey 9's, in the same blue as journey 1.

3. **A feed that runs wholly under a bridge can't be seen, and its journey jumps a solid line.**

       section "A" 500m a | b
       feed a b bridge
       feed a to b
       section "B" 500m a | b
       journey from start lane a to end lane b

   By rule 7, I should be able to follow the journey, and the picture should show that a feeds b. Nothing of that feed shows. The journey's line stops at the end of A, and starts again in B on the other side of an unbroken solid line.

### For the owner to decide
I saw each of these. They look deliberate, or README.md or NOTES.md names them, but they could hurt a user.

1. **Solid lines can squeeze a weave into 100 m, and it isn't highlighted.** Both journeys must cross the same line in Gap, from opposite sides. The report has no weaves, because the ramps are 900 m apart, which is how NOTES.md measures one. `--room 100` puts both changes "from 900 m to 1000 m", and flags nothing. SPEC.md asks for "short sections where entering and exiting traffic must cross". Should a weave's length be that of the stretch where they can cross?

       section "A" 500m a : b
       feed a b
       entrance right "On" to x
       section "B" 400m a : b | x
       feed a b x
       section "Gap" 100m a : b : x
       feed a b x
       section "C" 400m a : b | x
       feed a b
       exit right "Off" from x
       section "D" 500m a : b
       journey from "On" to end
       journey from start to "Off"

2. **"At most" can belong to a way that's never shown.** With `--room 200`, this says "1 lane change, too tight (190 m at most)", and then "a to b in B". That change has 10 m. The 190 m is for two changes in C, on the other branch. The ticket asked for this, but a planner would take the drawn way to be just 10 m short. Should the output say when the ways differ?

       section "A" 500m a
       feed a a to a c
       section "B" 10m a : b || c
       feed b c
       section "C" 380m b || c : d : e
       feed b e
       section "D" 500m b || e
       journey from start to end

3. **Overlapping weaves hide the lengths of the worst sections.** Each weave adds its own red. Three entrances and then three exits within 600 m made nine weaves, and the middle section's grey "200 m" could hardly be read, at a contrast of about 1.3 to 1. With four weaves, it works out at 1.9 to 1. README.md says that contrast isn't tested.

4. **A ramp called "Start" or "End" reads as the highway's own start or end.** With both, and `--room`, the report said "Start → End: no permitted way" twice, about a road with a through lane. Neither line was about the whole highway.

## 2027-01-09, of f94d0cb

### What I tried
- 10,000 random plans of up to eight sections of six lanes, with forks, merges, bridges and wide ramps, against a separate model that drives metre by metre. With and without `--room`, the journeys, ties, stretches, movements, weaves and offsets all agreed. No drawn journey crossed a solid line, and those in pictures of up to eight journeys showed the report's way.
- The owner's 23 cases, and 500 plans with no fork against the program before the last ticket. Those were the same byte for byte.
- Pictures in Chromium: forks, tapers beside ramps and solid lines, a toll plaza, and twelve listed journeys.
- Odd names and line ends, the same plan twice, the output piped back in, a full disk, and `-o` aimed at the plan through links, pipes and redirections.
- Roads of up to 8,000 sections or 300 lanes, and the largest `--room` and `--short`.

I found no wrong route, count or crossing, and no panic.

### Bugs
1. **The picture takes minutes if `--short` covers a long highway.** This is a small one, as it takes hundreds of interchanges and a `--short` that asks for every weave.

       { for i in $(seq 500); do
           printf 'section "S%s" 500m a : b\nfeed a b\nentrance right "On %s" to x\n' $i $i
           printf 'section "W%s" 500m a : b : x\nfeed a b\nexit right "Off %s" from x\n' $i $i
         done; echo 'section "End" 500m a : b'; } > tmp/long.plan
       tmp/main tmp/long.plan --short 500000 -o tmp/long.svg

   It should take seconds. The road has half as many sections as the one in README.md's tests, `--report` lists the same 125,250 weaves in 0.06 s, and the SVG is only 30 MB. It took 182 s. With 250 interchanges it took 11 s, so twice the road takes 16 times as long.

### For the owner to decide
I saw each of these. They look deliberate, or README.md or NOTES.md names them, but they could hurt a user.

1. **A weave is missed if only an earlier entrance's drivers must cross.** Here the two journeys have to cross in the 300 m of C, and the report says that there are no weaves. README.md names this limit, but NOTES.md's rule 6 promises every such stretch, and the output gives no warning. Should ramps further away be tried?

       section "A" 500m a
       feed a a to e a
       entrance left "Earlier" to e
       section "B" 2000m e | a
       feed e a
       entrance right "On" to m bridge
       section "C" 300m e : m : a
       feed e m
       exit right "Off" from a
       section "D" 500m e : m
       journey from "Earlier" to "Off"
       journey from "On" to end

2. **A `#` inside a lane's name silently starts a comment.** This road drops from three lanes to two. It's reported as a single through lane called `L`, with exit code 0. NOTES.md's rules for names don't mention `#`. Should a `#` that touches a word be refused?

       section "A" 500m L#1 : L#2 : L#3
       feed L#1 L#2
       section "B" 500m L#1 : L#2

3. **Keeping straight on can bring a lane change forward, into a much shorter section.** This journey used to change in the 900 m of C, and now changes in the 100 m of B. The ticket asks for the straight branch, but also says that how late a journey changes lanes is chosen as before. B also grows from 120 to 173 pixels, which is the open question in NOTES.md.

       section "A" 500m a : b
       feed a a b to e a b
       section "B" 100m e || a : b
       feed e b
       section "C" 900m e : b
       feed b
       section "D" 500m b
       journey from start lane a to end

4. **One crowded lane squeezes the journeys in every lane.** NOTES.md says that more than nine side by side overlap, but then so do others. On a road `a | b`, I listed 26 journeys from lane b to 26 exits, and two more along lane a. Those two had the lane to themselves, and one hid the other completely.

5. **A pipe that repairs a plan lets `-o` destroy it.** With a Latin-1 plan, `iconv -f latin1 -t utf8 plan | tmp/main - -o plan` replaces the plan with the SVG, and exits with 0. The file wasn't a valid plan, so NOTES.md's rule for pipes allows it.
