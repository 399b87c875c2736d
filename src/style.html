<style>
body { font: 16px/1.45 system-ui, sans-serif; color: #222; max-width: 74rem; margin: 2rem auto; padding: 0 1rem }
table { border-collapse: collapse }
th, td { padding: .25rem .8rem; text-align: right; border-bottom: 1px solid #ddd }
th:first-child, td:first-child { text-align: left }
section { break-inside: avoid }
figure { display: inline-block; margin: 0; max-width: 100%; vertical-align: top }
figcaption { text-align: center }
svg { max-width: 100%; vertical-align: middle }
text { font-size: 12px; text-anchor: middle }
.mark { font-weight: bold }
.names { list-style: none; margin: 0; padding: 0 26px; max-width: 512px; overflow-wrap: anywhere }
.key { white-space: nowrap; margin-right: .8rem }
</style>
