ʻo le lenei e ʻua
