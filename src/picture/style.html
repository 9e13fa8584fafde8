<style>
text { fill: #e9ecf2; font: 14px "Helvetica Neue", Arial, sans-serif }
.title { font-size: 26px; font-weight: bold }
.heading { font-size: 18px; font-weight: bold }
.dim { fill: #a3adc0 }
.small text, text.small { font-size: 11px; fill: #a3adc0 }
.middle { text-anchor: middle }
.end { text-anchor: end }
.cones { stroke: #cfd4de; stroke-width: 4; stroke-linecap: round; stroke-dasharray: 0 40 }
.badge { font-size: 11px; font-weight: bold; fill: #10131a; text-anchor: middle }
.dot { stroke: #3ddc84; stroke-width: 8; stroke-linecap: round; vector-effect: non-scaling-stroke }
.cold { fill: #2f9bff; stroke: #c4e4ff; vector-effect: non-scaling-stroke }
.stop { stroke: #ff3355; stroke-width: 3; vector-effect: non-scaling-stroke }
rect.alarm { fill: #d81b3f }
text.alarm { font-size: 12px; font-weight: bold; fill: #fff; text-anchor: middle }
tspan.steady { fill: #3ddc84; font-weight: bold }
tspan.hurried { fill: #ff5c7a; font-weight: bold }
path.steady { stroke: #3ddc84; stroke-width: 3; fill: none }
path.hurried { stroke: #ff5c7a; stroke-width: 2; fill: none }
</style>
<linearGradient id="beam">
<stop stop-color="#fff3c4" stop-opacity=".3"/><stop offset="1" stop-color="#fff3c4" stop-opacity="0"/>
</linearGradient>
