# Notes

## Rules that must always hold
1. My lanes are drawn in the left-to-right order that I gave them.
2. A plan whose connections cross without a declared bridge is refused, and no plan is refused for a crossing that it doesn't have.
3. A journey only follows connections that I listed, and never crosses a solid line, in the plan or in the picture. A faint line passes under the bridge and its markings, and doesn't cross them.
4. Without `--room`, or if it's too tight, no permitted way has fewer lane changes than the journey that's shown. A journey is only called impossible if there's no permitted way.
5. No other sideways offsets would put fewer bends in the through lanes.
6. Every short stretch where entering and exiting traffic must cross is highlighted, and no other is. Ramps other than those beside the weave's entrance and exit aren't tried as origins or destinations.
7. I can follow each journey that has a way, along its own line and those that it joins, under bridges too, and I pass exactly its lane changes. Only its own diamonds are centred on its line.
8. With `--room`, a journey or movement is called too tight exactly when it has a permitted way and none with room.
9. Any other journey that's drawn then has room, and no way with room has fewer lane changes.
10. The report and the picture show the same way for each journey.
11. The offsets, the shading and the weaves never depend on which branch a journey takes.
12. `-o` never destroys my plan, however it reaches the command.

## Other rules

### Plans
- A line ends with LF or CR LF, and any other line break between two pieces of text is refused. A no-break space doesn't part words, so a `#` straight after one is refused.
- Every section after the first needs a feed. No connection can be listed twice, or come before the first section or after the last.
- An entrance and an exit on the same side, between the same two sections, always cross, so one needs a bridge.
- Names are unique among a section's lanes, among the entrances and among the exits. A name can't be blank or invisible, or hold a double quote or a control character, and no lane is called `to` or `bridge`.
- A length is a whole number of metres up to a billion, and a bridge's level is at most 255.

### Ways
- Following a feed is never a lane change, even at a fork or a merge. Without `--room`, lanes are only changed within a section.
- With `--room`, one change may start where another finishes. A change may run into the next section where its two lanes feed on side by side, in the same order and on one level, even on a bridge or where one also forks or merges. It counts in the section that holds its last metre, and until then the driver counts as in the lane that they're leaving.
- Of equally good ways, a journey starts in the leftmost lane, takes the straight branch of a fork, and changes as few lanes in each section as it can, so a change shows in the last section that allows it. Of two lanes that are as near, it takes the left one. It makes those choices in the order that the driver meets them. With `--room`, they go by the sections in which the changes count, and each change is then as late as it can be.
- A branch is straight if the picture draws it with no sideways bend, whatever its lanes are called, and even on a bridge. If no straight one is among the best, a journey takes the leftmost that is. A lane that feeds several lanes of one exit is a fork too.
- Movements may use any lane at the start and the end. They're listed by origin, start first, and then by destination, end last, with ramps in the plan's order.

### Weaves
- A weave is named for an entrance and an exit. Either the entrance's traffic, going anywhere else, must cross the exit's, coming from anywhere else, or traffic from the one to the other must cross the through traffic. "Anywhere else" is the highway, or another ramp between the same two sections. Having to share a lane counts as crossing, but a movement with no permitted way crosses nothing.
- The highway's traffic is tried whole, and also as just those with a permitted way from the first section, or on to the last. Any combination that must cross makes a weave, unless a bridge lets its two streams stay apart.
- Two streams meet in a section if each has a permitted way through it with no solid line or strip of land between the two. Their weave runs from the start of the first such section to the end of the last, however far apart the ramps are. Of several combinations, the shortest stretch counts, and then the earliest.
- Weaves are listed once each, by entrance and then by exit, in the plan's order. One is two-sided if its ramps lie on opposite sides, whichever lanes they meet.

### The picture
- If two offsets bend as many through lanes, the one that bends fewer lanes of any kind wins, and then the one that keeps the leftmost feed straight.
- A section's width grows with the square root of its length, with what has to be written in it, and with its diamonds.
- The line between two lanes that run side by side from one section to the next is solid if it's solid in either. There's none if a strip of land parts them in either, or if a feed on their level leads from one to the other.
- Where a lane opens or ends beside one that carries on at ground level, even as a ramp, the line between them keeps to the edge of the one that carries on, whichever way the taper leans. It's solid or dashed as in the section that has both, and if one lane ends and another opens along that edge, it's solid if either's line is. There's none where lanes on the ground merge or fork across it, or between two lanes that both open or both end.
- A diamond lies in the section where its change counts, but its place there isn't to scale. Journeys cross the same line of a section at least 28 pixels apart, and lower numbers get the first pick of places, from the section's end.
- A usual journey's line ends where it first enters a section in the same lane as a lower-numbered one that has the same way from there, even if only one of them is too tight. It runs into the line of the lowest such journey, at a dot in its own colour, and has no diamonds or arrowhead beyond that. Dots at the same place lie on top of each other. The legend keeps the journey's whole count and adds "joins 3", but the report doesn't mention joins.
- A journey's line shows through a bridge in its own colour, as faintly under several as under one, but the dot of a join is never faint. A dotted line stays dotted there, and is always a little wider than a plain one.
- A warning mark stands at its ramp's sign. An entrance doesn't get one for an exit of the same name.
- A name in a right-to-left script, such as Hebrew, has the invisible marks U+2068 and U+2069 around it where it could turn an arrow or a number around, in the report too.

### Saving
- A plan that's given as `/dev/stdin`, by a link to it, or as a descriptor of a file that has no name, counts as standard input for `-o`. A file that can't be read then counts as one that mustn't be replaced.
- `-o /dev/stdout` adds to wherever standard output goes, and is only refused if that's the plan's file or, with standard input or a pipe, any valid plan.
- A refused plan leaves an earlier output alone.
