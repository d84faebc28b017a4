<style>
text { font-family: "Helvetica Neue", Helvetica, Arial, sans-serif; font-size: 14px; fill: #33302b }
.title { font-family: Georgia, serif; font-size: 32px }
.name { font-family: Georgia, serif; font-size: 21px }
.note { font-size: 12px; fill: #6f695e }
.paper { fill: #f1ebdf }
.card { fill: #fffdf8; stroke: #ddd3c0 }
.ledge { fill: #a8845c }
.body { fill: #f6dfae; fill-opacity: .8; stroke: #4a4238; stroke-width: 1; stroke-linejoin: round }
.ghost { fill: none; stroke: #a79e8d; stroke-dasharray: 3 3 }
.weight { fill: #6b7280 }
.balance { fill: #fff; stroke: #22201c }
.quarters { fill: #22201c }
</style>
