import ./samples { read_faces }

test "a large face weighs more, and half a tenth rounds up" {
  faces = read_faces([10, 10, 11], shares: [100, 100, 120], cells: [1500, 2300, 200])
  expect combined(faces) == 101 and average_slip(faces) == 1
}

test "the worst-read face has the largest slip, whatever its size, and is the earliest on a tie" {
  shares: [Share; 3] = [200, 200, 200]
  cells: [FaceSize; 3] = [3000, 200, 3000]
  expect worst_read(read_faces([25, 14, 25], shares, cells)) == 1
  expect worst_read(read_faces([21, 15, 25], shares, cells)) == 1
  expect worst_read(read_faces([20, 20, 20], shares, cells)) == 0
  expect worst_read(read_faces([20, 20, 19], shares, cells)) == 2
}

expect json.encode(ReadFace { percent: 18, share: 183, cells: 1958 }) == "[18,183,1958]"
expect json.try_decode<ReadFace>("[18,183,0]") is none
