# Reviews

## 2027-01-09, of f94d0cb

### What I tried
- 10,000 random plans of up to eight sections of six lanes, with forks, merges, bridges and wide ramps, against a separate model that drives metre by metre. With and without `--room`, the journeys, ties, stretches, movements, weaves and offsets all agreed. No drawn journey crossed a solid line, and those in pictures of up to eight journeys showed the report's way.
- The owner's 23 cases, and 500 plans with no fork against the program before the last ticket. Those were the same byte for byte.
- Pictures in Chromium: forks, tapers beside ramps and solid lines, a toll plaza, and twelve listed journeys.
- Odd names and line ends, the same plan twice, the output piped back in, a full disk, and `-o` aimed at the plan through links, pipes and redirections.
- Roads of up to 8,000 sections or 300 lanes, and the largest `--room` and `--short`.

I found no wrong route, count or crossing, and no panic.

### Bugs
1. **The picture takes minutes if `--short` covers a long highway.** This is a small one, as it takes hundreds of interchanges and a `--short` that asks for every weave.

       { for i in $(seq 500); do
           printf 'section "S%s" 500m a : b\nfeed a b\nentrance right "On %s" to x\n' $i $i
           printf 'section "W%s" 500m a : b : x\nfeed a b\nexit right "Off %s" from x\n' $i $i
         done; echo 'section "End" 500m a : b'; } > tmp/long.plan
       tmp/main tmp/long.plan --short 500000 -o tmp/long.svg

   It should take seconds. The road has half as many sections as the one in README.md's tests, `--report` lists the same 125,250 weaves in 0.06 s, and the SVG is only 30 MB. It took 182 s. With 250 interchanges it took 11 s, so twice the road takes 16 times as long.

### For the owner to decide
I saw each of these. They look deliberate, or README.md or NOTES.md names them, but they could hurt a user.

1. **A weave is missed if only an earlier entrance's drivers must cross.** Here the two journeys have to cross in the 300 m of C, and the report says that there are no weaves. README.md names this limit, but NOTES.md's rule 6 promises every such stretch, and the output gives no warning. Should ramps further away be tried?

       section "A" 500m a
       feed a a to e a
       entrance left "Earlier" to e
       section "B" 2000m e | a
       feed e a
       entrance right "On" to m bridge
       section "C" 300m e : m : a
       feed e m
       exit right "Off" from a
       section "D" 500m e : m
       journey from "Earlier" to "Off"
       journey from "On" to end

2. **A `#` inside a lane's name silently starts a comment.** This road drops from three lanes to two. It's reported as a single through lane called `L`, with exit code 0. NOTES.md's rules for names don't mention `#`. Should a `#` that touches a word be refused?

       section "A" 500m L#1 : L#2 : L#3
       feed L#1 L#2
       section "B" 500m L#1 : L#2

3. **Keeping straight on can bring a lane change forward, into a much shorter section.** This journey used to change in the 900 m of C, and now changes in the 100 m of B. The ticket asks for the straight branch, but also says that how late a journey changes lanes is chosen as before. B also grows from 120 to 173 pixels, which is the open question in NOTES.md.

       section "A" 500m a : b
       feed a a b to e a b
       section "B" 100m e || a : b
       feed e b
       section "C" 900m e : b
       feed b
       section "D" 500m b
       journey from start lane a to end

4. **One crowded lane squeezes the journeys in every lane.** NOTES.md says that more than nine side by side overlap, but then so do others. On a road `a | b`, I listed 26 journeys from lane b to 26 exits, and two more along lane a. Those two had the lane to themselves, and one hid the other completely.

5. **A pipe that repairs a plan lets `-o` destroy it.** With a Latin-1 plan, `iconv -f latin1 -t utf8 plan | tmp/main - -o plan` replaces the plan with the SVG, and exits with 0. The file wasn't a valid plan, so NOTES.md's rule for pipes allows it.
