<style>
text { font: 12px system-ui, "Helvetica Neue", Arial, sans-serif; fill: #24222a }
.title { font-size: 24px; font-weight: 700 }
.label { font-size: 13px; font-weight: 700 }
.note, .tick { fill: #66626e }
.tick { font-size: 11px }
.middle { text-anchor: middle }
.end { text-anchor: end }
.axis { stroke: #8d8994; fill: none }
.rule { stroke: #d9d6de }
.whisker { stroke: #24222a; stroke-opacity: 0.45; pointer-events: none }
.cut { stroke: white; stroke-width: 3 }
.finding { font-size: 15px; font-weight: 600 }
.suspect { fill: #0b7a75 }
.surge { fill: #2f6fde }
.halo { fill: none; stroke: white }
.outline { fill: none; stroke: #0b7a75 }
.guide { stroke: #0b7a75; stroke-dasharray: 3 4 }
.tab { stroke: #2f6fde; stroke-width: 5 }
</style>
