<style>
  body { max-width: 44rem; margin: 3rem auto; padding: 0 1rem; font: 1.05rem/1.6 Georgia, serif; }
  h1 { font-size: 1.4rem; margin-bottom: 0; }
  h2 { font-size: 1.1rem; }
  main { white-space: pre-wrap; padding: 1.5rem 0; border-block: 1px solid #bbb; }
  del { color: #a51d2d; }
  ins { color: #15692f; background: #e3f6e8; }
  del + ins { margin-left: 0.2em; }
  .moved { color: #1a5fb4; }
  ins.moved { background: #e6effb; font-style: italic; text-decoration: none; }
  del[data-move]::before { content: "[" attr(data-move) "→] "; font-weight: bold; }
  ins[data-move]::before { content: "[→" attr(data-move) "] "; font-weight: bold; }
  del.spacing { white-space: normal; }
  .spacing::before { content: attr(data-sign); }
  th, td { padding: 0.3rem 1rem 0.3rem 0; text-align: left; vertical-align: top; }
</style>
