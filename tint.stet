// Reads colors and linear gradients in one platform's notation, and writes them in another's.

import ./color/hex
