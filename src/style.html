<style>
  body { font: 15px/1.4 system-ui, sans-serif; color: #222; background: #fff; margin: 2rem; }
  h2 { margin: 2rem 0 .6rem; }
  p { margin: .2rem 0; }
  ol { max-height: 24rem; overflow: auto; padding-left: 3.5rem; }
  small { color: #666; font-weight: normal; }
  .tiles { display: flex; flex-wrap: wrap; gap: .6rem; align-items: flex-start; }
  figure { margin: 0; border: 2px solid var(--mark); border-radius: 6px; overflow: hidden; }
  figure div { display: grid; place-items: center; min-height: 4rem; padding: .5rem; }
  figcaption { width: 9rem; padding: .4rem .5rem; font-size: 13px; overflow-wrap: anywhere; }
  figcaption > * { display: block; }
  em { font-style: normal; font-weight: 600; color: var(--mark); }
  .light { background: #f6f5f4; }
  .dark { background: #242424; color: #ddd; }
  .own { --mark: #26734d; border-color: #ddd; }
  .wrong_size { --mark: #8a6d00; }
  .generic { --mark: #1c62b5; }
  .borrowed { --mark: #c64600; }
  .missing { --mark: #c01c28; }
  .unknown { --mark: #666; border-style: dashed; }
</style>
