<style>
body { font-family: sans-serif; background: #eee; margin: 2em }
header, pre { box-sizing: border-box; width: fit-content; min-width: 45rem; padding: 1rem 2rem }
pre { background: white; border: 1px solid #ccc; break-after: page }
pre:last-child { break-after: auto }
.complete { background: #d7f0d7 }
.incomplete { background: #f8d0d0 }
.unchecked { background: #fbeec1 }
</style>
