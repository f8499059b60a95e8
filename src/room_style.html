<style>
  .tight { stroke-width: 5; stroke-linecap: round; stroke-dasharray: 0.1 8 }
</style>
