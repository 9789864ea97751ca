# seamless

Rebuilds one steady feed from copies sent over two routes that share as little as possible.
