<!doctype html>
<html lang="en">
<meta charset="utf-8">
<title>Cutting guide</title>
<style>
  body { max-width: 180mm; margin: 10mm auto; color: #111; font: 11pt/1.45 system-ui, sans-serif }
  h2 { margin: 0; font: 700 20pt Georgia, serif }
  figure { margin: 6mm 0; text-align: center; break-inside: avoid }
  figcaption { color: #555 }
  .finished svg { width: 130mm }
  li { padding: 0.5mm 0; break-inside: avoid }
  li::marker { color: #b8431f; font-weight: 700 }
</style>
