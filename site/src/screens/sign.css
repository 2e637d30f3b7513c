aside { position: sticky; top: 1rem }
