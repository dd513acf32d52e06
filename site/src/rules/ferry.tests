expect Landing.chapel.is_called_at(6 * meter, 6 * meter)
expect not Landing.chapel.is_called_at(6 * meter - 1, 6 * meter - 1)
expect Landing.willow.is_called_at(-7 * meter + 20_000, -7 * meter)
expect not Landing.willow.is_called_at(-7 * meter + 20_001, -7 * meter)
