.top-bar {
  display: flex;
  align-items: center;
  gap: 1rem;
  height: 3.5rem;
  padding-inline: 1rem;
  border-bottom: 1px solid var(--border);
  background: #0d1033;
}
.top-bar p { margin: 0 }

@media (max-width: 1100px) { .top-bar p { display: none } }
.row { flex-wrap: nowrap; --gap: .25rem }
