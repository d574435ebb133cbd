<style>
svg { color: #4b5560; font-family: "Liberation Sans", Helvetica, Arial, sans-serif }
text { fill: #222a31 }
.page { color: #12796f }
.dead_end { color: #b5352b }
.endless { color: #6a48b8 }
.unknown { color: #6b7580 }
.marked { color: #d98200 }
.paper { fill: #f5f2ea }
.card { fill: #fff; stroke: currentColor; stroke-opacity: .25 }
.solid { fill: currentColor }
.hollow { fill: #fff; stroke: currentColor; stroke-width: 1.8 }
.glyph { fill: none; stroke: #fff; stroke-width: 1.3; stroke-linecap: round; stroke-linejoin: round }
.bold { stroke-width: 2.6 }
.hop { fill: none; stroke: currentColor }
.marked .hop { stroke-dasharray: 7 4 }
.leaf { fill: currentColor; fill-opacity: .16 }
.ribs, .ripple { fill: none; stroke: currentColor; stroke-width: 1 }
.title, .name, .detail, .share { font-family: "DejaVu Sans Mono", Menlo, Consolas, monospace }
.title { font-size: 13px; font-weight: bold }
.name { font-size: 12px }
.detail { font-size: 10px; fill: #66707a }
.share { font-size: 13px }
.gap { fill: #a85f00; font-weight: bold }
.query { font-size: 15px; font-weight: bold; text-anchor: middle; fill: currentColor }
.count { font-size: 20px; font-weight: bold; text-anchor: end; fill: currentColor }
.headline { font-size: 28px; font-weight: bold }
.section { font-size: 19px; font-weight: bold; fill: currentColor }
.note { font-size: 14px; font-weight: normal; fill: #59636d }
</style>
