<style>
text { font: 12px system-ui, "Helvetica Neue", Arial, sans-serif; fill: #24222a }
.title { font-size: 24px; font-weight: 700 }
.label { font-size: 13px; font-weight: 700 }
.note, .tick { fill: #66626e }
.tick { font-size: 11px }
.middle { text-anchor: middle }
.end { text-anchor: end }
.axis { stroke: #8d8994; fill: none }
.rule { stroke: #d9d6de }
.whisker { stroke: #24222a; stroke-opacity: 0.45; pointer-events: none }
.cut { stroke: white; stroke-width: 3 }
</style>
