.options {
  display: flex;
  flex-wrap: wrap;
  align-items: center;
  gap: 0.6rem 1.5rem;
  margin-bottom: 1rem;
}

.options label { display: flex; align-items: center; gap: 0.5rem; white-space: nowrap }
.skipped { margin: 0 }

.batches { display: flex; flex-wrap: wrap; gap: 1rem }
.batch { flex: 1 1 auto; padding: 0.8rem 1rem 1rem }

.batch header {
  display: flex;
  align-items: center;
  justify-content: space-between;
  gap: 1rem;
  margin-bottom: 0.6rem;
}

h3 { margin: 0; font-size: 1.15rem }

.slips { display: flex; flex-wrap: wrap; gap: 0.6rem }

.slip {
  grid-template-columns: 100%;
  gap: 0;
  width: 12.6rem;
  border-radius: 0;
  text-align: start;
  white-space: normal;
}

.slip i { font-weight: 700 }

.top {
  display: flex;
  align-items: baseline;
  justify-content: space-between;
  margin-bottom: 0.2em;
  border-bottom: 1px solid #0003;
}

@media screen and (max-width: 30rem) {
  .batch { flex-basis: 100%; padding-inline: 0.7rem }
  .slip { width: calc(50% - 0.3rem); font-size: 0.85rem }
}

/* On paper the labels are small enough for a pin, and touch so that one cut parts two rows. */
@media print {
  .batches { gap: 0 }
  .batch, .slips { display: contents }

  .slip {
    width: 27mm;
    padding: 0.8mm 1mm;
    border: 0.1mm solid #999;
    background: none;
    box-shadow: none;
    font-size: 5.5pt;
    line-height: 1.1;
    break-inside: avoid;
  }

  .slip small { color: black }
  .catalog-number { font-size: 5pt }
}
