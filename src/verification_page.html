<style>
  @page { margin: 18mm; }
  body { font: 11pt/1.4 system-ui, sans-serif; max-width: 48em; margin: 2em auto; color: #000; }
  h1 { border-bottom: 3px double; padding-bottom: 0.3em; }
  h2 { font-size: 13pt; margin: 1.6em 0 0.4em; break-after: avoid; }
  dl { display: grid; grid-template-columns: max-content 1fr; gap: 0.3em 1.5em; }
  dt { font-weight: bold; }
  dd { margin: 0; white-space: pre-wrap; overflow-wrap: anywhere; }
  table { width: 100%; border-collapse: collapse; }
  th, td { padding: 0.3em 0.6em 0.3em 0; border-bottom: 1px solid #999; text-align: left; vertical-align: top; }
  tr { break-inside: avoid; }
  code { font-size: 8pt; overflow-wrap: anywhere; }
</style>
