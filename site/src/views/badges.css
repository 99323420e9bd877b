cite {
  display: inline-flex;
  align-items: center;
  gap: 0.3em;
  color: var(--primary-text);
  font-size: 0.8125rem;
  font-style: normal;
  overflow-wrap: anywhere;
}
