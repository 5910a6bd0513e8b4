.planned-change { --gap: 0.6rem; padding-top: 0.75rem; border-top: 1px solid var(--border) }
