# Threaded team chat

A chat server that works out, for each person and message, whether to highlight it, deliver it quietly or leave it out. SPEC.md says what it's for.
