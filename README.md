# heapquiz

Makes pencil-and-paper exercises on how an allocator splits and merges blocks, and recognizes which
misunderstanding produced a student's wrong bytes.
