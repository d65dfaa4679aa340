# The protocol

Each UDP datagram is one message of at most 1,200 bytes: `RB`, a token of 16 bytes, one letter for
its kind, and then the fields below. A field is a big-endian number of 8 bytes, up to 2^56, unless
it says otherwise. Times are microseconds on the download's simulated clock. Anything malformed is
ignored.

| Kind | From | Fields |
|-|-|-|
| `Q` request | receiver | airtime of one block (32 to 1,000,000), then the file's name in UTF-8 |
| `O` offer | server | the file's size in bytes |
| `X` refusal | server | a code of 1 byte |

1. The receiver sends a request, with a token of zeros. The offer has the download's token.

The refusals are 1 no such file, 2 name not allowed, and 3 file unreadable.
