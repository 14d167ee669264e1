"""Reads the program's pictures back with Python's zlib."""
import struct
import zlib


def read_png(path):
    """Returns the width, the height, and each row's bytes after the one that names its filter."""
    with open(path, "rb") as file:
        data = file.read()

    assert data[:8] == b"\x89PNG\r\n\x1a\n"
    chunks, at = {}, 8
    while at < len(data):
        end = at + 8 + struct.unpack_from(">I", data, at)[0]
        assert zlib.crc32(data[at + 4 : end]) == struct.unpack_from(">I", data, end)[0]
        chunks.setdefault(data[at + 4 : at + 8], []).append(data[at + 8 : end])
        at = end + 4

    width, height = struct.unpack_from(">II", chunks[b"IHDR"][0])
    return width, height, zlib.decompress(b"".join(chunks[b"IDAT"]))


def pixel_rows(width, filtered):
    """Undoes the Up filter. Each row is one number, whose bytes are added without any carry."""
    size = 3 * width
    high = int.from_bytes(b"\x80" * size, "big")
    low, above = high - (high >> 7), 0
    for at in range(0, len(filtered), 1 + size):
        assert filtered[at] == 2
        row = int.from_bytes(filtered[at + 1 : at + 1 + size], "big")
        above = ((above & low) + (row & low)) ^ ((above ^ row) & high)
        yield above.to_bytes(size, "big")
