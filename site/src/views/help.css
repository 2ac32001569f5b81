.notes { width: 42rem }

/* The notes may be longer than the window. This stays in sight, so that they open at their top. */
.close { position: sticky; bottom: 0; width: 100%; box-shadow: 0 1rem 0 1.5rem white }
