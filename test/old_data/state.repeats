╨"ЁAй╣ат\0з
┐└Ў°_№х╬TW1n╠е!й}J?.a╡