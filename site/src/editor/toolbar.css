/* Undo stays in reach of a card that has just been removed, however far down that was. */
.toolbar { --gap: 0.25rem; position: sticky; z-index: 2; top: 0; margin-block: -0.4rem; padding-block: 0.4rem; background: var(--desk) }
