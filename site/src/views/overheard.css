.none { margin: 0.75rem; font-size: 0.85rem; color: var(--dim); }
article { padding: 0.5rem 0.75rem; border-bottom: 1px solid var(--edge); }
h3 { margin: 0; font: 600 0.95rem var(--font-heading); }
h3 small { font: 0.72rem var(--font-sans); color: var(--dim); }
article p { margin: 0.25rem 0 0; font-size: 0.8rem; line-height: 1.3; }
