:root { --microphone-height: 1.75rem; }

.microphone { position: relative; display: flex; align-items: center; gap: 0.75rem; min-height: var(--microphone-height); padding: 0.1rem 0.6rem; background: var(--panel); font-size: 0.85rem; line-height: 1.2; }
p { margin: 0; }

.calls-left { display: flex; flex: none; align-items: center; gap: 0.25rem; font-weight: 600; color: var(--gold); }
.spent { color: var(--dim); }

/* The look would fade the guest's face, and the ring that shows the focus. */
button[aria-disabled=true] { opacity: 1; }
