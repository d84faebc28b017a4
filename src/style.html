<style>
text { font-family: "Helvetica Neue", Helvetica, Arial, sans-serif; font-size: 14px; fill: #33302b }
.title { font-family: Georgia, serif; font-size: 32px }
.name { font-family: Georgia, serif; font-size: 21px }
.note { font-size: 12px; fill: #6f695e }
.paper { fill: #f1ebdf }
.card { fill: #fffdf8; stroke: #ddd3c0 }
.ledge { fill: #a8845c }
.body { fill: #f6dfae; fill-opacity: .65; stroke: #4a4238; stroke-width: 1; stroke-linejoin: round }
.ghost { fill: none; stroke: #a79e8d; stroke-dasharray: 3 3 }
.weight { fill: #6b7280 }
.balance { fill: #fff; stroke: #22201c }
.quarters { fill: #22201c }
.ink0 { color: #d1495b }
.ink1 { color: #2a6fb0 }
.ink2 { color: #8e5bb5 }
.ink3 { color: #00898c }
.of-balance { color: #22201c }
.trail { fill: none; stroke: currentColor; stroke-width: 1.5; stroke-linejoin: round }
.pen { fill: currentColor; stroke: #fff }
.spoke { stroke: #4a4238; stroke-opacity: .35 }
.firm { color: #2c8a4b }
.delicate { color: #d98a00 }
.brink { color: #b0309a }
.edge { stroke: currentColor; stroke-width: 4; stroke-linecap: round }
.number { font-size: 11px; font-weight: bold; fill: currentColor; text-anchor: middle }
.end { text-anchor: end }
.axis { stroke: #ddd3c0 }
.preview { fill: none; stroke: #ddd3c0; stroke-linejoin: round }
.plot { fill: none; stroke: #4a4238; stroke-width: 1.2; stroke-linejoin: round }
</style>
