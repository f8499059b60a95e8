# Notes

## Open questions about the spec
- **How short is a "short" section?** The spec gives no length. It's 600 m or less from the entrance to the exit, and `--short` changes that.
- **Does an entrance on one side and an exit on the other count as a weave?** It does, if traffic from the one to the other has to cut across the through traffic. It's marked as a two-sided weave, so a reader can tell it apart.
- **Does a lane change need a least distance to be "permitted"?** The spec only names solid lines, so any number of dashed lines may be crossed in a section of any length.

## Rules that must always hold
1. My lanes are drawn in the left-to-right order that I gave them.
2. A plan whose connections cross without a declared bridge is refused, and no plan is refused for a crossing that it doesn't have.
3. A journey only follows connections that I listed, and never crosses a solid line.
4. No permitted way has fewer lane changes than the journey that's shown, and a journey is only called impossible if there's no permitted way.
5. No other sideways offsets would put fewer bends in the through lanes.
6. Every short stretch where entering and exiting traffic must cross is highlighted, and no other is.
