<style>
  :root { color-scheme: light dark; font: 15px/1.5 system-ui, sans-serif; }
  body { max-width: 75rem; margin: 0 auto; padding: 0 1rem 2rem; }
  header { display: flex; justify-content: space-between; align-items: center; padding: 1rem 0; }
  header a { font-weight: 600; color: inherit; text-decoration: none; }
  header nav { margin: 0 auto 0 2rem; }
  header nav a { font-weight: normal; text-decoration: underline; }
  table { width: 100%; border-collapse: collapse; font-variant-numeric: tabular-nums; }
  th, td { padding: 0.25rem 0.6rem; border-bottom: 1px solid #8884; text-align: left; }
  .number { text-align: right; }
  .over { background: #f903; }
  .history { display: flex; flex-wrap: wrap; gap: 0 3rem; }
  .history section { flex: auto; overflow-x: auto; }
  dl { display: flex; flex-wrap: wrap; gap: 0.75rem 2.5rem; }
  dt { opacity: 0.7; }
  dd { margin: 0; font-weight: 600; }
  .links { display: flex; flex-wrap: wrap; gap: 0 0.75rem; }
  nav { display: flex; gap: 1rem; margin-top: 0.75rem; }
  label { display: grid; max-width: 20rem; margin-bottom: 1rem; }
  input, button { font: inherit; padding: 0.25rem 0.6rem; }
  [role="alert"] { font-weight: 600; }
</style>
