# profilefit

Tells which language, format or style a text or another sequence is in, from profiles that it
learns from your samples.
