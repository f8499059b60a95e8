<style>
  .tight { stroke-width: 5; stroke-linecap: round; stroke-dasharray: 0.1 8 }
  .caution { fill: #ffd21f; stroke: #b81f2a; stroke-width: 2; stroke-linejoin: round }
  .exclamation { stroke: #23272e; stroke-width: 2.4; stroke-linecap: round }
</style>
