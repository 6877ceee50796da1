:root { --microphone-height: 1.75rem; }

.microphone { position: relative; display: flex; align-items: center; gap: 0.75rem; min-height: var(--microphone-height); padding: 0.1rem 0.6rem; background: var(--panel); font-size: 0.85rem; line-height: 1.2; }
p { margin: 0; }

.calls-left { display: flex; flex: none; align-items: center; gap: 0.25rem; font-weight: 600; color: var(--gold); }
.spent { color: var(--dim); }

.said { display: flex; flex-wrap: wrap; align-items: center; gap: 0 0.75rem; min-width: 0; }
.dedication { padding: 0.1em 0.6em; border-radius: 0.8em; background: var(--gold); color: var(--ink); font-weight: 600; }
.refusal { color: var(--dim); }

/* A phone has room for two lines. A third takes its room from the picture, as the curb's news does. */
@media (width < 35rem) {
  :root { --microphone-height: 2.25rem; }
  .microphone { gap: 0.5rem; font-size: 0.75rem; }
}

/* The look would fade the guest's face, and the ring that shows the focus. */
button[aria-disabled=true] { opacity: 1; }
