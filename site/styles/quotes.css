.quotes { align-self: start }
.revise { float: right; margin-top: -0.2rem }

.share-quote { display: flex; flex-wrap: wrap; gap: 0.25rem 1.25rem; margin: 0.5rem 0.3rem }

.quotes-table { max-height: 32rem }
.quotes-table :is(td, th) { height: auto; padding: 0.35rem 0.3rem }
.quotes mark {
  margin-right: -0.25rem;
  padding: 0.15rem 0.25rem;
  border-radius: 0.3rem;
  background: color-mix(in srgb, currentColor 12%, transparent);
  font-weight: 650;
}
.quotes mark small { display: inline; color: inherit; font-weight: 400 }

.terms { display: flex; flex-wrap: wrap; gap: 0.5rem 1rem; margin-top: 0.85rem }
.terms label { display: grid; gap: 0.2rem; font-size: 0.85rem }
.terms input { width: 5.5rem }

.quotes-dialog { width: min(40rem, 100% - 1rem); max-width: none }
.quotes-dialog textarea { width: 100%; height: 14rem; field-sizing: fixed; font: 0.8rem/1.3 ui-monospace, monospace }
.quotes-dialog .quotes-table { max-height: 10rem }
.problems { margin: 0; padding: 0; list-style: none }
