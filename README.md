# paramblock

Size-prefixed records and chains of extensions, for audio hosts and plugins of different ages.
