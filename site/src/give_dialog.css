textarea { max-height: 8rem; word-break: break-all; }
