.theater { width: 48rem; max-width: calc(100vw - 1rem); padding: 0; gap: 0 }

.scene {
  display: flex;
  align-items: end;
  justify-content: center;
  min-height: min(27rem, 60dvh);
  margin: 0;
  padding: 1rem;
  background: url(/scene.svg) center / cover;
  cursor: pointer;
  user-select: none;
}

.window { position: relative; min-width: 0 }

.speaker {
  width: fit-content;
  margin: 0 0 -3px .75rem;
  padding: .125rem .625rem;
  border: 3px solid #e6e9f7;
  border-bottom: 0;
  background: #141a5c;
  color: #ffd95e;
  font: 700 .9375rem/1.5 var(--font-mono, monospace);
}

.controls { margin: 0; padding: .75rem 1rem }
