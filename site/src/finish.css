.finish {
  position: absolute;
  inset: 12px 0 auto;
  display: flex;
  align-items: center;
  gap: 18px;
  width: fit-content;
  max-width: calc(100% - 16px);
  margin: auto;
  padding: 12px 20px;
  color: var(--ink);
  background: var(--cream);
  border: 3px solid var(--gold);
  border-radius: 16px;
  box-shadow: 0 12px 30px #000a;
  animation: come-down 0.6s cubic-bezier(0.3, 1.4, 0.5, 1);
}

h2 { font-size: 1.6rem; color: inherit }
p { color: #54435f }
button { flex: none; height: 44px; color: var(--cream); background: #116f70; font-weight: bold }

@keyframes come-down { from { translate: 0 -130% } }

@media (max-width: 860px) {
  .finish { top: 5px; gap: 8px; padding: 4px 8px; border-width: 2px }
  h2 { font-size: 1rem }
  p { font-size: 0.78rem; line-height: 1.15 }
  button { padding-inline: 8px }
}
