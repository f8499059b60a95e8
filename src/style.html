<style>
  text { font-family: Helvetica, Arial, sans-serif; font-size: 13px; fill: #23272e }
  path { fill: none; stroke-linejoin: round }
  .paper { fill: #f7f5ef }
  .column { fill: #eeebe1 }
  .title { font-size: 24px; font-weight: bold }
  .note { font-size: 12px; fill: #6a6f77 }
  .heading { font-weight: bold }
  .middle { text-anchor: middle }

  .shoulder { stroke: #30353d; stroke-width: 11 }
  .shadow { stroke: #000; stroke-opacity: 0.18; stroke-width: 19 }
  .parapet { stroke: #9c937c; stroke-width: 11 }
  .edge { stroke: #fff; stroke-width: 4 }
  .dashed { stroke: #fff; stroke-width: 1.5; stroke-dasharray: 10 12; stroke-dashoffset: 16 }
  .solid { stroke: #fff; stroke-width: 4 }

  .continuing { fill: #30353d; stroke: #30353d }
  .one_change { fill: #66563a; stroke: #66563a }
  .several_changes { fill: #8a5a2b; stroke: #8a5a2b }
  .stranded { fill: #7d2a35; stroke: #7d2a35 }
  .ramp { fill: #565e6a; stroke: #565e6a }
  .lane { font-size: 10px; fill: #ece9e0 }

  .journey { stroke-width: 3; stroke-linecap: round }
  .faint { stroke-width: 3; stroke-linecap: round }
  .under { opacity: 0.5 }
  .mark { stroke: #23272e; stroke-width: 1.2 }
  .number { font-size: 11px; font-weight: bold }

  .weave { fill: #e5343f; fill-opacity: 0.2 }
  .bracket { stroke: #b81f2a; stroke-width: 2 }
  .warning { font-size: 12px; font-weight: bold; fill: #b81f2a }

  .exit rect { fill: #17683f }
  .exit text { fill: #fff }
  .entrance rect { fill: #fff; stroke: #565e6a }
</style>
