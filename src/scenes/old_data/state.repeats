Ágvõ>ü§xÏY«BL4·Ç<2M?òD½Ÿlvæ0^=ŠPê