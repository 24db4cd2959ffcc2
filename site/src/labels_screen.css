.labels { display: grid; grid-template-columns: repeat(auto-fill, minmax(17rem, 1fr)); gap: 1.25rem }

/* A label has the same colors on any screen, and on paper. */
.tag {
  display: flex;
  flex-direction: column;
  gap: 0.7rem;
  padding: 1rem;
  border: 10px solid;
  border-image: repeating-linear-gradient(-45deg, #c8201f 0 12px, #fff 12px 24px) 10;
  outline: 1px dashed #8a949b;
  outline-offset: 4px;
  background: #fff;
  color: #111;
  overflow-wrap: anywhere;
  break-inside: avoid;
  print-color-adjust: exact;
}

.tag > * { margin: 0 }
.danger-band, .order { font-weight: 800; line-height: 1.1; text-align: center; text-transform: uppercase }

.danger-band {
  display: flex;
  gap: 0.5rem;
  align-items: center;
  justify-content: center;
  padding: 0.5rem;
  background: #c8201f;
  color: #fff;
  font-size: 1.9rem;
  letter-spacing: 0.06em;
}

.order { font-size: 1.35rem }
h2 { display: flex; gap: 0.7rem; align-items: center; padding-block: 0.6rem; border-block: 2px solid; font-size: 1.125rem }
.breaker-number { flex: none; min-width: 2.6rem; padding: 0.3rem; background: #111; color: #fff; font-size: 1.6rem; text-align: center }
ul { flex: 1; padding-inline-start: 1.1rem; font-size: 0.8125rem; line-height: 1.35 }
.signed { padding-top: 0.5rem; border-top: 1px solid #bbb; font-size: 0.75rem; line-height: 1.35 }
.signed strong, .date { display: block }
