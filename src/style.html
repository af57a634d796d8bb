<style>
  @page { size: landscape; margin: 8mm }
  body { margin: 0; font: 13pt/1.35 sans-serif; color: black; background: white }
  .sheet, .cards { display: block; break-before: page }
  .card { box-sizing: border-box; width: 257mm; padding: 6mm 10mm; border: 1mm double; border-radius: 6mm }
  .card h1 { margin: 0 0 4mm; text-align: center }
  .card h2 { margin: 0 0 1mm; font-size: 15pt; break-after: avoid }
  .card p, .card ul, .card ol { margin: 0 0 4mm }
  .card li { break-inside: avoid }
  .columns { columns: 2; column-gap: 10mm; overflow-wrap: anywhere }
  .draft { text-align: center; font-weight: bold }
  @media screen { .card, .sheet, .cards { margin: 8mm auto } }
</style>
