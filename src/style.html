<style>
svg { font-family: Helvetica, Arial, "Liberation Sans", sans-serif; color: #5b6575 }
text { white-space: pre; fill: #1d2430; font-kerning: none }
.paper { fill: #fbf9f4 }
.rule { stroke: #d9d3c3 }

.hue0 { color: #0b7a75 }
.hue1 { color: #7a45b5 }
.hue2 { color: #a85a00 }
.hue3 { color: #1f66c1 }
.hue4 { color: #4c7a12 }
.hue5 { color: #a8327d }

.ink-speaker { fill: #6b5a2e }
.ink-reply { fill: #2c3442 }
.ink-quiet { fill: #667080 }
.ink-accent { fill: #22365c }
.ink-returns { fill: currentColor }
.ink-warning { fill: #b3261e }

.card .body { fill: #fff }
.card .head { fill: #e3e7ee }
.card .edge { fill: none; stroke: #9aa4b4 }
.card:target .edge { stroke: #f0b400; stroke-width: 5 }
.required .head, .end rect { fill: #22365c }
.required .edge { stroke: #22365c; stroke-width: 2 }
.required .ink-header, .loop .ink-header, .end .ink-header { fill: #fff }
.unreachable .body { fill: #f1f0ec }
.unreachable .edge { stroke-dasharray: 5 3 }
.trapped .body { fill: #fff4f2 }
.trapped .head { fill: #f6c9c3 }
.trapped .edge { stroke: #b3261e; stroke-width: 2 }
.loop .head { fill: #b3261e }

.reply rect { fill: #fdf3d7; stroke: #d8bf78 }
.caption rect { fill: #e8edf6 }
.signpost path { fill: #e8edf6; stroke: #22365c }
.signpost.trapped path { fill: #fff4f2; stroke: #b3261e }
.box rect { fill: #eaeff1; stroke: #9db7cb }
.box.part rect { stroke-dasharray: 8 5 }

.tag rect { fill: currentColor }
.tag text { fill: #fff }
.tag path { fill: none; stroke: #fff; stroke-width: 1.5; stroke-linecap: round; stroke-linejoin: round }
.stem { fill: none; stroke: #c9ae62; stroke-width: 1.5; stroke-linejoin: round }
.arrow .shaft { fill: none; stroke: currentColor; stroke-width: 1.5 }
.arrow .tip { fill: currentColor }
.arrow.direct { color: #5b6575 }
.arrow.required { color: #22365c }
.arrow.required .shaft { stroke-width: 2.5 }
.arrow.trapped, .tag.trapped, .card.trapped { color: #b3261e }
</style>
