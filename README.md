# Send the Trailer or Wait

`dock` remembers the freight waiting on a border dock, and says which partly filled trailers should
leave now and which should wait for more. `dock --help` lists its commands.
