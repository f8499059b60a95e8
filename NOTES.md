# Notes

## Open questions about the spec
- A report begins with its plan's title, if there is one, and not with `Lanes, from left to right`. So with such a plan on standard input, `--report -o FILE` won't replace its own earlier report. Should it? For now it doesn't, as the ticket gives just those beginnings.

## Rules that must always hold
1. My lanes are drawn in the left-to-right order that I gave them.
2. A plan whose connections cross without a declared bridge is refused, and no plan is refused for a crossing that it doesn't have.
3. A journey only follows connections that I listed, and never crosses a solid line, in the plan or in the picture. A faint line passes under the bridge and its markings, and doesn't cross them.
4. Without `--room`, or if it's too tight, no permitted way has fewer lane changes than the journey that's shown. A journey is only called impossible if there's no permitted way.
5. No other sideways offsets would put fewer bends in the through lanes.
6. Every short stretch where entering and exiting traffic must cross is highlighted, and no other is. Ramps other than those beside the weave's entrance and exit aren't tried as origins or destinations.
7. I can follow each journey that has a way, along its own line and those that it joins, under bridges too, and I pass exactly its lane changes. Only its own diamonds are centred on its line.
8. With `--room`, a journey or movement is called too tight exactly when it has a permitted way and none with room.
9. Any other journey that's drawn then has room, and no way with room has fewer lane changes.
10. The report and the picture show the same way for each journey.
11. The offsets, the shading and the weaves never depend on which branch a journey takes.
12. `-o` never destroys my plan, however it reaches the command.

## Other rules
- Following a feed is never a lane change, even at a fork or a merge. Without `--room`, lanes are only changed within a section.
- Without `--room`, a lane change needs no least distance, so any number of dashed lines may be crossed in a section of any length.
- A way has room if each change can have `--room` metres to itself, between the start of the journey's first section and the end of its last, with a dashed line all along it. One may start where another finishes.
- A change may run into the next section where its two lanes feed on side by side, in the same order and on one level, even on a bridge or where one also forks or merges. It counts in the section that holds its last metre, and until then the driver counts as in the lane that they're leaving.
- Ties between ways with room are settled as between any others, by the sections in which their changes count. Each change is then as late as it can be.
- A journey that's too tight keeps the way that it has without `--room`. Its "183 m at most" is the greatest whole `--room` at which any permitted way has room, or 0, and that needn't be the way that's shown. The exit code is 0.
- Movements run from the start (any lane) or an entrance, to each later exit or the end (any lane), whatever journeys the plan lists. Those that are too tight or have no permitted way are listed by origin, start first, and then by destination, end last, with ramps in the plan's order.
- A journey that's too tight has a dotted line, which is a little wider than a plain one.
- The picture lists those movements too, and each ramp that they name has a warning mark at its sign. An entrance doesn't get one for an exit of the same name.
- A diamond lies in the section where its change counts, but its place there isn't to scale. Journeys that cross the same line in a section do so at least 28 pixels apart, and lower numbers get the first pick of places, from the section's end.
- The lanes' shading and counts, the through lanes, the offsets and the weaves ignore `--room`.
- A through lane is one that a driver can use from the first section to the last with no lane change.
- Of equally good ways, a journey starts in the leftmost lane, takes the straight branch of a fork, and changes as few lanes in each section as it can, so a change shows in the last section that allows it. Of two lanes that are as near, it takes the left one. Those choices are made in the order that the driver meets them, so keeping straight on may bring a later change forward.
- A branch is straight if the picture draws it with no sideways bend, whatever its lanes are called, and even on a bridge. If the straight one isn't among the best, a journey takes the leftmost that is.
- A lane that feeds several lanes of one exit is a fork too, and a journey to that exit takes the straight one, or else the left one.
- A journey with no permitted way is a finding and not a mistake. It's listed but not drawn, and the exit code is 0.
- A usual journey's line ends where it first enters a section in the same lane as a lower-numbered one that has the same way from there. It runs into the line of the lowest such journey, at a dot in its own colour, and has no diamonds or arrowhead beyond that. The legend keeps its whole count, and adds "joins 3". The report doesn't mention joins.
- A usual journey that's too tight may join one that has room, and the other way round. The shared line looks like the lower-numbered journey, and the other's own stretch and its legend say whether it's too tight.
- A bridge that comes down in the same lane makes the last of a joining line faint, but never its dot. Journeys that join at the same place have their dots on top of each other.
- A journey is as faint under several bridges as under one.
- Journeys that a plan lists are drawn in full.
- If more than nine journeys need tracks side by side, their lines overlap.
- If two offsets bend as many through lanes, the one that bends fewer lanes of any kind wins, and then the one that keeps the leftmost feed straight.
- An entrance and an exit on the same side, between the same two sections, always cross, so one needs a bridge.
- Two bridges on the same level can't cross each other.
- A weave is named for an entrance and an exit. Either the entrance's traffic, going anywhere else, must cross the exit's, coming from anywhere else, or traffic from the one to the other must cross the through traffic. "Anywhere else" is the highway, or another ramp between the same two sections. Having to share a lane counts as crossing.
- Drivers who stay on the highway are tried twice: all of them, and only those with a permitted way on to the last section. Drivers who arrive along it are too: all, and only those who had a permitted way from the first section. Any combination that must cross is a weave, listed once.
- Two streams that must cross meet in a section if each has a permitted way through it with no solid line or strip of land between the two. Their weave runs from the start of the first such section to the end of the last, however far apart the ramps are. Of several combinations, the shortest stretch counts, and then the earliest.
- A weave is short if that stretch is 600 m or less, unless `--short` gives another length. Weaves are listed by entrance and then by exit, in the plan's order, wherever their stretches lie.
- Ramps on opposite sides make a two-sided weave. That goes by where they lie, and not by the lanes that they meet, so an entrance on the right that's bridged to the left lane makes a plain weave with an exit on the right.
- A weave can span several sections, and its length is their sum. There's none if solid lines make one of the two crossing movements impossible, or if a bridge lets them stay apart in every combination.
- Every section after the first needs a feed, and no connection can come before the first section or after the last.
- A connection can't be listed twice. Names are unique among a section's lanes, among the entrances and among the exits, and no lane is called `to` or `bridge`.
- A length is a whole number of metres up to a billion, and a bridge's level is at most 255.
- A name can't be blank or invisible, or hold a double quote or a control character.
- A name in a right-to-left script, such as Hebrew, has the invisible marks U+2068 and U+2069 around it where it could turn an arrow or a number around, in the report too.
- A no-break space doesn't part words, so a `#` straight after one is refused.
- A line ends with LF or CR LF. Any other kind of line break between two pieces of text is refused.
- The line between two lanes that run side by side from one section to the next is drawn solid if it's solid in either. There's no line if a strip of land parts them in either, or if a feed on their level leads from one to the other.
- Where a lane opens or ends beside one that carries on at ground level, even as a ramp, the line between them runs along the taper, solid or dashed as in the section that has both. It's only left out where lanes on the ground merge or fork across it. There's none between two lanes that both open or both end.
- That line keeps to the edge of the lane that carries on, even if the taper leans the other way. If one lane ends and another opens along the same edge, it's solid if either's line is.
- A section's width grows with the square root of its length, with what has to be written in it, and with its diamonds.
- A plan that's given as `/dev/stdin`, by a link to it, or as a descriptor of a file that has no name, counts as standard input for `-o`. A file that can't be read then counts as one that mustn't be replaced.
- `-o /dev/stdout` adds to wherever standard output goes, and is only refused if that's the plan's file or, with standard input or a pipe, any valid plan.
- A refused plan leaves an earlier output alone.
