// The index of the words is slow to make, so the suggestions and both searches share this one.
import ./joints { Joints }

pub live joints = Joints()
