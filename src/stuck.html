<style>
.card.stuck .body { fill: #fff8ee }
.card.stuck .head { fill: #ffab40 }
.card.stuck .ink-header { fill: #1d2430 }
.card.stuck.optional .edge { stroke: #c25e00; stroke-width: 2 }
</style>
